// Helpers that do what a reader does.
import test_tabs { BrowserTab, css, open_blank_tab, wait }
import ./targets { button, container_field }

pub fn enter(tab: BrowserTab, field: Str, text: Str) {
  tab.type(field, text)
  tab.press("enter")
}

pub fn set_container(tab: BrowserTab, width: Int, section: Str = "sandbox") {
  enter(tab, container_field(section: section), "{width}")
}

// Presses one of a figure's buttons, and lets the edge come to rest.
pub fn try_out(tab: BrowserTab, section: Str, label: Str) {
  tab.click(button(section, label))
  wait(1s)
}

// A reader has a mouse and a wide screen, or a finger and a phone.
pub table Hand | screen_width: Int {
  mouse        | 1280
  finger       | 390
}

pub fn Hand.open(self, address: Str) -> BrowserTab {
  tab = open_blank_tab(browser: @name)
  if self == :finger { tab.add_touch_screen() }
  tab.resize(@screen_width, 844)
  tab.visit(address)
  tab
}

pub fn Hand.press(self, tab: BrowserTab, target: Str) {
  if self == :finger { tab.tap(target) } else { tab.click(target) }
}

// A hand that's down, and the point of the screen where it landed.
pub type Grip { hand: Hand, x: F64, y: F64 }

// Takes hold of an element halfway down, and `across` of the way from its left to its right.
pub fn Hand.grab(self, tab: BrowserTab, target: Str, across: F64 = 0.5) -> Grip {
  (box, before) = (tab.bounding_box(target), tab.bounding_box(css("main")))
  (x, y) = (box.width * across, box.height / 2.0)
  if self == :finger {
    tab.finger_down(target, x, y)
  } else {
    tab.point_at(target, x, y)
    tab.pointer_down()
  }

  // The element may have had to be scrolled into sight.
  scrolled = tab.bounding_box(css("main")).y - before.y
  Grip { hand: self, x: box.x + x, y: box.y + y + scrolled }
}

// Moves straight to `x` to the right of where it landed and `y` below, however the page has moved.
pub fn Grip.step_to(self, tab: BrowserTab, x: F64, y: F64) {
  page = tab.bounding_box(css("main"))
  (to_x, to_y) = (@x + x - page.x, @y + y - page.y)
  if @hand == :finger {
    tab.finger_move(css("main"), to_x, to_y)
  } else {
    tab.point_at(css("main"), to_x, to_y)
  }
}

// Goes there in several steps, and lets go. A finger's first move may only start a scroll, and a
// busy browser merges all the moves of one step.
pub fn Grip.drop_at(self, tab: BrowserTab, x: F64, y: F64) {
  for part in [0.4, 0.7, 1.0] { @step_to(tab, x * part, y * part) }
  if @hand == :finger { tab.finger_up() } else { tab.pointer_up() }
}
