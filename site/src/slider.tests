// A finger that scrolls the page changes nothing, and one that drags a slider moves it.
import test_tabs { BrowserTab, css }
import ./reading { Hand, auto_for, control, field_for, slider_for, try_out, widths }

with test_tabs

// Puts a finger `across` of the way along a slider, and moves it by `x` to the right and `y` down.
// Gives whether the slider went with it, up or down the screen.
fn swipe(tab: BrowserTab, slider: Str, across: F64, x: F64, y: F64) -> Bool {
  size = tab.bounding_box(slider)
  (from_x, from_y) = (size.width * across, size.height / 2.0)
  tab.finger_down(slider, from_x, from_y)
  before = tab.bounding_box(slider).y
  tab.finger_move(slider, from_x + x, from_y + y)
  tab.finger_up()
  (tab.bounding_box(slider).y - before) / y > 0.5
}

test "a swipe up from a slider only scrolls the page" {
  set_time_limit(2m)
  tab = Hand.finger.open("/")
  expect swipe(tab, slider_for("Menu", :minimum), 0.5, 0.0, -150.0)
  expect tab.value(field_for("Menu", :minimum)) == "100"
  expect tab.value(field_for("Menu", :maximum)) == "160"
  expect tab.value(slider_for("Menu", :minimum)) == "100"
  expect widths(tab, "sandbox") == "160 320 260" and tab.address() == "/"
}

test "a swipe up leaves auto on, and a drag of the handle turns it off" {
  set_time_limit(2m)
  tab = Hand.finger.open("/")
  try_out(tab, "sandbox", "Browser defaults")
  (slider, auto) = (slider_for("Menu", :minimum), auto_for("Menu", :minimum))
  expect swipe(tab, slider, 0.5, 0.0, -150.0)
  expect tab.is_checked(auto) and tab.value(slider) == "80"
  _ = swipe(tab, slider, 0.13, 40.0, 1.0)
  expect not tab.is_checked(auto) and (try tab.value(slider).to_int()) > 200
}
