// A finger that scrolls the page changes nothing, and one that drags a slider moves it.
import random
import test_tabs { BrowserTab, css }
import ./acting { Hand, try_out }
import ./box { Setting }
import ./reading { widths }
import ./targets { auto_for, control, field_for, slider_for }

with test_tabs

// Puts a finger `across` of the way along a slider, and moves it by `x` to the right and `y` down.
// Gives whether the slider went with it, up or down the screen.
fn swipe(tab: BrowserTab, slider: Str, across: F64, x: F64, y: F64) -> Bool {
  grip = Hand.finger.grab(tab, slider, across: across)
  before = tab.bounding_box(slider).y

  // A real finger wobbles before it sets off.
  grip.step_to(tab, 4.0, 0.0)
  grip.drop_at(tab, x, y)
  (tab.bounding_box(slider).y - before) / y > 0.25
}

test "a swipe up from a slider only scrolls the page" {
  set_time_limit(2m)
  tab = Hand.finger.open("/")
  expect swipe(tab, slider_for("Menu", :minimum), 0.5, 0.0, -150.0)
  expect tab.value(field_for("Menu", :minimum)) == "100"
  expect tab.value(field_for("Menu", :maximum)) == "160"
  expect tab.value(slider_for("Menu", :minimum)) == "100"
  expect widths(tab, "sandbox") == "160 320 260" and tab.address() == "/"
}

test "a swipe up leaves auto on, and a drag of the handle turns it off" {
  set_time_limit(2m)
  tab = Hand.finger.open("/")
  try_out(tab, "sandbox", "Browser defaults")
  (slider, auto) = (slider_for("Menu", :minimum), auto_for("Menu", :minimum))
  expect swipe(tab, slider, 0.5, 0.0, -150.0)
  expect tab.is_checked(auto) and tab.value(slider) == "80"
  _ = swipe(tab, slider, 0.13, 40.0, 1.0)
  expect not tab.is_checked(auto) and (try tab.value(slider).to_int()) > 200
}

fn all_sliders(tab: BrowserTab) -> List<Text> {
  var sliders: List<Text> = [control("sandbox", "Gap")]
  for section in "growing freezing shrinking refusing columns inside changing sandbox".words() {
    for name in tab.texts(css("#{section} .title strong")) {
      possible = Setting.all.map(it => slider_for(name, it, section: section))
      sliders.append(possible.filter(slider => tab.count(slider) == 1))
    }
  }

  expect sliders.size == tab.count(css("[type=range]"))
  sliders
}

test "no swipe that scrolls changes the page, whichever slider it starts on" {
  set_time_limit(10m)
  tab = Hand.finger.open("/?row=500_10_nowrap_menu-auto-auto-900-0-1-120-60-10")
  tab.click(css("#sandbox summary"))
  before = tab.screen()
  var rng = random.new(1)
  for slider in all_sliders(tab) {
    (across, slant) = (0.05 + 0.9 * rng.float(), 60.0 * rng.float() - 30.0)

    // The finger has to stay on the screen, and the page needs room to scroll.
    tab.hover(slider)
    y = if tab.bounding_box(slider).y > 700.0 { -90.0 } else { 90.0 }
    expect swipe(tab, slider, across, slant, y)
    expect tab.screen() == before
  }
}

test "a scroll doesn't even enter a number that's half typed" {
  set_time_limit(2m)
  tab = Hand.finger.open("/")
  field = field_for("Menu", :preferred)
  tab.type(field, "3")
  expect swipe(tab, slider_for("Menu", :minimum), 0.5, 0.0, -150.0)
  expect tab.is_focused(field) and tab.address() == "/"
}

test "a tap on a slider does nothing, and the keys and the mouse still move it after any touch" {
  set_time_limit(2m)
  tab = Hand.finger.open("/")
  slider = each(slider_for("Menu", :preferred), control("sandbox", "Gap"))
  (size, start) = (tab.bounding_box(slider), tab.value(slider))
  for y in [1.0, size.height / 2.0, size.height - 1.0] {
    tab.finger_down(slider, size.width * 0.8, y)
    tab.finger_up()
    expect tab.value(slider) == start and tab.address() == "/"
  }

  tab.press_in(slider, "home")
  expect tab.value(slider) == "0"
  expect swipe(tab, slider, 0.5, 0.0, -150.0)
  tab.click(slider)
  expect tab.value(slider) != "0"
}
