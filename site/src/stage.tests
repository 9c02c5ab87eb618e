import test_tabs { BrowserTab, css, open_blank_tab, open_tab }
import ./acting { Hand, set_container }
import ./reading { container, spans, tallies, widths }
import ./targets { edge, field_for, slider_for }

with test_tabs

// The edge is grabbed to one side of its line, and mustn't jump to the pointer.
const off_center = 0.25

test "the keys move the edge, and the sum accounts for every pixel" {
  tab = open_tab("/")
  expect widths(tab, "opening") == "160 320 260"
  tab.press_in(edge("opening"), "left")
  expect tallies(tab, "opening") == ["160 + 315 + 255 + 20 in gaps = 750"]
  tab.press("end")
  expect widths(tab, "opening") == "160 420 300"
  tab.press("home")
  expect tallies(tab, "opening") == ["100 + 90 + 100 + 20 in gaps − 210 overflow = 100"]
  expect tab.texts(css("#opening .final .overflow")) == ["210 overflow"]
}

test "on a wide screen, the boxes are drawn at their true sizes as the edge is dragged" {
  tab = open_tab("/")
  tab.resize(1280, 900)
  Hand.mouse.grab(tab, edge("opening"), across: off_center).step_to(tab, -500.0, 0.0)
  expect spans(tab, "opening", ":is(.frame, .final > *)")
    == [(0.0, 260.0), (0.0, 100.0), (110.0, 90.0), (210.0, 100.0), (260.0, 50.0)]
}

test "Escape undoes a drag" {
  tab = open_tab("/")
  tab.resize(1280, 900)
  Hand.mouse.grab(tab, edge("opening"), across: off_center).step_to(tab, -100.0, 0.0)
  expect container(tab, "opening") == "660"
  tab.press("escape")
  tab.pointer_up()
  expect container(tab, "opening") == "760"
}

test "on a phone, the edge stays under the pointer, and a key still moves it by ten" {
  tab = open_tab("/")
  tab.resize(390, 800)
  before = tab.bounding_box(edge("opening")).x
  Hand.mouse.grab(tab, edge("opening"), across: off_center).drop_at(tab, -100.0, 0.0)
  expect (before - tab.bounding_box(edge("opening")).x).round() == 100.0
  dropped_at = try container(tab, "opening").to_int()
  tab.press_in(edge("opening"), "right")
  expect container(tab, "opening") == "{dropped_at + 10}"
  expect not tab.overflows_horizontally(css("html"))
}

test "a second finger doesn't upset a drag, and nor does a canceled touch upset the keys" {
  tab = open_blank_tab()
  tab.add_touch_screen()
  tab.resize(390, 800)
  tab.visit("/")
  stage = css("#opening .stage")
  width = tab.bounding_box(stage).width
  tab.finger_down(stage, width * 760.0 / 940.0, 100.0)
  tab.finger_down(stage, 20.0, 100.0, finger: 2)
  tab.finger_up(finger: 2)
  tab.finger_move(stage, width / 2.0, 100.0)
  expect container(tab, "opening") == "470"
  tab.cancel_touch()
  left_at = try container(tab, "opening").to_int()
  tab.press_in(edge("opening"), "left")
  expect container(tab, "opening") == "{left_at - 10}"
}

test "a single pixel of overflow still has a label that can be read" {
  tab = open_tab("/")
  set_container(tab, 309, section: "opening")
  expect tab.bounding_box(css("#opening .final span", text: "1 overflow")).width > 50.0
}

test "on a narrow screen, Shift+Tab doesn't take the focus under the row that stays in sight" {
  tab = open_tab("/")
  tab.resize(640, 360)
  tab.focus(field_for("Photo", :give))
  for _ in 0..8 { tab.press("shift+tab") }
  slider = slider_for("Photo", :minimum)
  expect tab.is_focused(slider)
  expect not tab.bounding_box(slider).overlaps(tab.bounding_box(css("#sandbox .stage")))
}

// The most rounds that a row can have make the tallest stage.
const six_rounds = "900_0_nowrap_logo-0-0-0-1-1_menu-0-0-151-1-1_search-0-0-180-1-1"
  + "_photo-0-0-188-1-1_story-0-0-190-1-1_cart-0-0-900-1-1"

test "whatever has the focus below a stage can be seen, however many rounds there are" {
  set_time_limit(10m)
  tab = open_tab("/?row={six_rounds}")
  expect tab.count(css("#sandbox .round")) == 6
  (width, height) = each((320, 256), (600, 800))
  tab.resize(width, height)
  for section in ["growing", "changing", "sandbox"] {
    last = if section == "sandbox" { "details > .knob:last-child" } else { ".knob:has(+ .verdict)" }
    tab.focus(css("#{section} .box-cards > li:last-child {last} .exact"))
    while not tab.is_focused(edge(section)) {
      focused = tab.bounding_box(css(":focus"))
      expect 0.0 <= focused.y < F64(height)
      expect not focused.overlaps(tab.bounding_box(css("#{section} .stage")))
      tab.press("shift+tab")
    }
  }
}

const long_captions = "900_0_nowrap_logo-0-400-900-1-1_menu-0-149-900-1-1_search-0-90-100-1-1"
  + "_photo-0-87-100-1-1_story-0-1-80-1-1_cart-0-1-100-1-1"

// These have a caption for their leftover space too.
const spread_in_rounds = "900_0_nowrap-between_logo-0-1-1-1-1_menu-0-1-151-1-1_search-0-1-180-1-1"
  + "_photo-0-1-188-1-1_story-0-1-189-1-1_cart-0-1-190-1-1"

const spread_at_once = "900_0_nowrap-between_logo-0-51-900-0-1_menu-0-50-900-0-1"
  + "_search-0-50-900-0-1_photo-0-50-900-0-1_story-0-50-900-0-1_cart-0-50-900-0-1"

test "only the finished row stays in sight, even below six wishes and the longest captions" {
  set_time_limit(2m)
  tab = open_tab("/?row={each(long_captions, six_words, spread_in_rounds, spread_at_once)}")
  tab.resize(each(320, 600), 400)
  tab.focus(slider_for("Cart", :give))
  stage = tab.bounding_box(css("#sandbox .stage"))
  expect tab.bounding_box(css("#sandbox .final")).y >= 0.0

  // heights.css scrolls the focus this far from the top.
  expect stage.y + stage.height < 144.0
}

const six_words = "900_0_nowrap_logo-0-400-900-1-1-500-500-0_menu-0-auto-900-1-1-149-149-0"
  + "_search-0-auto-100-1-1-90-90-0_photo-0-auto-100-1-1-87-87-0_story-0-0-80-1-1-300-300-1"
  + "_cart-0-auto-100-1-1-1-1-0"

test "no word covers another, or a box's name or numbers" {
  set_time_limit(2m)
  tab = open_tab("/?row={six_words}")
  tab.resize(each(320, 1280), 800)
  words = tab.bounding_boxes(css("#sandbox .word"))
  labels = tab.bounding_boxes(css("#sandbox .final :is(.name, .width, .change)"))
  expect words.size == 6
  for i, word in words {
    expect word.height >= 4.0 and not (words[..i] + labels).any(other => other.overlaps(word))
  }
}

test "the focus is clear of a row that six words and a long caption have made taller" {
  set_time_limit(2m)
  boxes = "logo-104-auto-87-5-2-236-37-24_menu-auto-17-188-4-4-112-94-36"
    + "_search-371-0-118-5-4-41-20-29_photo-auto-auto-271-0-3-130-71-18"
    + "_story-900-0-21-2-3-300-227-10_cart-auto-112-262-0-1-65-22-30"
  tab = open_tab("/?row=245_0_nowrap_{boxes}")
  tab.resize(320, 256)
  tab.focus(slider_for("Cart", :give))
  for _ in 0..12 {
    tab.press("shift+tab")
    expect not tab.bounding_box(css(":focus")).overlaps(tab.bounding_box(css("#sandbox .stage")))
  }
}
