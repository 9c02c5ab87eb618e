// Helpers that do what a reader does.
import test_tabs { BrowserTab, open_blank_tab, wait }
import ./targets { button, container_field }

pub fn enter(tab: BrowserTab, field: Str, text: Str) {
  tab.type(field, text)
  tab.press("enter")
}

pub fn set_container(tab: BrowserTab, width: Int, section: Str = "sandbox") {
  enter(tab, container_field(section: section), "{width}")
}

// Presses one of a figure's buttons, and lets the edge come to rest.
pub fn try_out(tab: BrowserTab, section: Str, label: Str) {
  tab.click(button(section, label))
  wait(1s)
}

// A reader has a mouse and a wide screen, or a finger and a phone.
pub table Hand | screen_width: Int {
  mouse        | 1280
  finger       | 390
}

pub fn Hand.open(self, address: Str) -> BrowserTab {
  tab = open_blank_tab(browser: @name)
  if self == :finger { tab.add_touch_screen() }
  tab.resize(@screen_width, 844)
  tab.visit(address)
  tab
}

pub fn Hand.press(self, tab: BrowserTab, target: Str) {
  if self == :finger { tab.tap(target) } else { tab.click(target) }
}
