import widgets/toasts
import ./essay {
  Changing, Columns, Freezing, Growing, Opening, Refusing, Shrinking, Wrapping, YourTurn,
}

view Page() {
  <main>
    <Opening/>
    <Growing/>
    <Freezing/>
    <Shrinking/>
    <Refusing/>
    <Columns/>
    <Wrapping/>
    <Changing/>
    <YourTurn/>
    <toasts.ToastList/>
  </main>
}
