import ./essay { Changing, Freezing, Growing, Opening, Refusing, Shrinking, Wrapping }

view Page() {
  <main>
    <Opening/>
    <Growing/>
    <Freezing/>
    <Shrinking/>
    <Refusing/>
    <Wrapping/>
    <Changing/>
  </main>
}
