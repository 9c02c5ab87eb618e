// Makes a typed number and the press that follows it both count, in that order.
import browser

// Whether a mouse or a finger is down on something that acts when the press ends.
pub fn is_click_coming() -> Bool {
  document.query_selector(":is(a, button, label, summary, .chart):active") is not none
}

// A label passes its click on to its checkbox, which only then decides which way to go.
pub fn is_passed_on(click: Event) -> Bool {
  click.target_element?.matches("label, label :not(input)") else false
}

// Has a number that's being typed take effect, once the present handler is over. A finger's drag
// doesn't move the focus by itself.
pub fn leave_field() {
  if document.active_element is some(field) and field.matches(".exact") { field.blur() }
}

// A container's edge measures its row as it's grabbed, so the number has to take effect before the
// edge hears of the press.
task leave_field_for_edge {
  window.on_pointerdown(
    press => if press.target_element?.closest(".edge") is not none { leave_field() },
    capture: true,
  )

  await until false
}
