// A number that's typed without Enter takes effect first, and then the control that was pressed
// acts, once. The catch is that the number can move the control away in the middle of the press.
//
// What a new control has to do depends on when it acts.
// - At a click. The number waits for that. A link, a button, a summary or a control in a label
//   needs nothing, and any other element is marked `Part.clicked`.
// - At a click, but which way depends on something that the number can change. Use `Toggle`.
// - As it's pressed or dragged. Call `leave_field` when the press starts to count, or mark it
//   `Part.grabbed` if it measures the page as it's pressed. Call `swallow_tap` as a finger lifts.
//
// Then add it to the controls or the drags that typing.tests tries.
import browser

// An element says which part it plays, as in `data-typing={Part.clicked.name}`.
pub type Part = field | clicked | grabbed

fn Part.selector(self) -> Text { "[data-typing={@name}]" }

// Whether a mouse or a finger is down on something that acts when the press ends. A browser leaves
// a field as the press begins, so the field's number then has to wait.
pub fn is_click_coming() -> Bool {
  clicked = "a, button, label, summary, {Part.clicked.selector()}"
  document.query_selector(":is({clicked}):active") is not none
}

// A field draws this while its number waits. `on.due` comes just before the pressed control hears
// its click, or else when the press ends, since one that slides off its control makes no click.
pub view WaitForClick(on.due) {
  task wait {
    window.on_click(event => if not is_passed_on(event) { on.due() }, capture: true)
    while is_click_coming() { _ = await Window.next_frame() }
    on.due()
  }
}

// A label passes its click on to its checkbox, which only then decides which way to go.
fn is_passed_on(click: Event) -> Bool {
  click.target_element?.matches("label, label :not(input)") else false
}

// A button that asks for the opposite of what it showed when it was pressed, even if a typed number
// has changed that by the time of the click.
pub view Toggle(is_on: Bool, on.turn: Bool, children: view(), ...button) {
  var was_on = false

  // A key has no press, and so no click count.
  <button
    on.mousedown={@was_on = is_on}
    on.click={on.turn(not (if event.click_count == 0 { is_on } else { @was_on }))}
    ...
  >
    children()
  </button>
}

// Has a number that's being typed take effect, once the present handler is over. A finger's drag
// doesn't move the focus by itself.
pub fn leave_field() {
  if document.active_element is some(field) and field.matches(Part.field.selector()) {
    field.blur()
  }
}

// This runs before the grabbed control's own handlers, so they find the number in effect.
task leave_field_before_grab {
  window.on_pointerdown(
    press => if press.target_element?.closest(Part.grabbed.selector()) is not none {
      leave_field()
    },
    capture: true,
  )

  await until false
}

// For a `touchend`. The number takes effect, but the tap makes no click, which would land on
// whatever has come in the control's place. A finger that has scrolled leaves the field alone.
pub fn swallow_tap(lift: EventHandle) {
  if browser.event_of(lift) is some(event) and event.cancelable {
    event.prevent_default()
    leave_field()
  }
}
