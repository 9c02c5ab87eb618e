import widgets/toasts
import ./essay { Changing, Freezing, Growing, Opening, Refusing, Shrinking, Wrapping, YourTurn }

view Page() {
  <main>
    <Opening/>
    <Growing/>
    <Freezing/>
    <Shrinking/>
    <Refusing/>
    <Wrapping/>
    <Changing/>
    <YourTurn/>
    <toasts.ToastList/>
  </main>
}
