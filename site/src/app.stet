import widgets/toasts
import ./essay {
  Changing, Columns, Freezing, Growing, Inside, Opening, Refusing, Shrinking, Wrapping, YourTurn,
}

view Page() {
  <main>
    <Opening/>
    <Growing/>
    <Freezing/>
    <Shrinking/>
    <Refusing/>
    <Columns/>
    <Inside/>
    <Wrapping/>
    <Changing/>
    <YourTurn/>
    <toasts.ToastList/>
  </main>
}
