// Helpers that read a figure back, given the id of the section that it's in.
import test_tabs { BrowserTab, css, open_blank_tab, wait }
import ./box { Setting }

pub fn edge(section: Str) -> Text { css("#{section} .edge") }

pub fn widths(tab: BrowserTab, section: Str) -> Text {
  tab.texts(css("#{section} .final .width")).join(" ")
}

pub fn tallies(tab: BrowserTab, section: Str) -> List<Text> { tab.texts(css("#{section} .tally")) }

pub fn container(tab: BrowserTab, section: Str) -> Text {
  tab.attribute(edge(section), "aria-valuenow") else "none"
}

pub fn verdicts(tab: BrowserTab, section: Str) -> List<Text> {
  tab.texts(css("#{section} .verdict"))
}

// One of a section's controls, by its aria-label.
pub fn control(section: Str, label: Str) -> Text { css("#{section} [aria-label=\"{label}\"]") }

// The slider for one of a box's settings in the sandbox, and the field beside it.
pub fn slider_for(name: Str, setting: Setting) -> Text {
  control("sandbox", "{name} {setting.label.lower_ascii()}")
}

pub fn field_for(name: Str, setting: Setting) -> Text {
  control("sandbox", "{name} {setting.label.lower_ascii()}, exactly")
}

pub fn auto_for(name: Str, setting: Setting) -> Text {
  control("sandbox", "{name} {setting.name}, auto")
}

pub fn enter(tab: BrowserTab, field: Str, text: Str) {
  tab.type(field, text)
  tab.press("enter")
}

pub fn button(section: Str, label: Str) -> Text { css("#{section} button", text: label) }

// Presses one of a figure's buttons, and lets the edge come to rest.
pub fn try_out(tab: BrowserTab, section: Str, label: Str) {
  tab.click(button(section, label))
  wait(1s)
}

// The left edge and the width of each thing that's drawn, measured from the container's left edge.
pub fn spans(tab: BrowserTab, section: Str, selector: Str) -> List<(F64, F64)> {
  left = tab.bounding_box(css("#{section} .stage")).x
  drawn = tab.bounding_boxes(css("#{section} {selector}"))
  drawn.map(it => ((it.x - left).round(), it.width.round()))
}

// A reader has a mouse and a wide screen, or a finger and a phone.
pub table Hand | screen_width: Int {
  mouse        | 1280
  finger       | 390
}

pub fn Hand.open(self, address: Str) -> BrowserTab {
  tab = open_blank_tab(browser: @name)
  if self == :finger { tab.add_touch_screen() }
  tab.resize(@screen_width, 844)
  tab.visit(address)
  tab
}

pub fn Hand.press(self, tab: BrowserTab, target: Str) {
  if self == :finger { tab.tap(target) } else { tab.click(target) }
}
