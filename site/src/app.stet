import ./essay { Freezing, Growing, Opening, Refusing, Shrinking, Wrapping }

view Page() {
  <main>
    <Opening/>
    <Growing/>
    <Freezing/>
    <Shrinking/>
    <Refusing/>
    <Wrapping/>
  </main>
}
