// These use the sandbox's "Leftover space" as a reader would, and read the figure back.
import test_tabs { BrowserTab, css, open_tab }
import ./acting { set_container, try_out }
import ./reading { spans, tallies, verdicts, widths }
import ./targets { edge }

with test_tabs

const full_boxes = "logo-100-0-130-1-1_search-140-0-380-1-1_cart-110-0-250-1-1"
const note = "No space is left over, so this does nothing here."

// At this size, a figure's pixels are the screen's own.
fn open_wide(address: Str) -> BrowserTab {
  tab = open_tab(address)
  tab.resize(1280, 900)
  tab
}

fn open_defaults() -> BrowserTab {
  tab = open_wide("/")
  try_out(tab, "sandbox", "Browser defaults")
  tab
}

fn places(tab: BrowserTab) -> List<F64> { spans(tab, "sandbox", ".final .box").map(it => it.0) }

fn choice(tab: BrowserTab) -> List<Text> { tab.texts(css(".justify [aria-pressed=\"true\"]")) }

fn spare_labels(tab: BrowserTab) -> List<Text> { tab.texts(css("#sandbox .final .spare")) }

fn captions(tab: BrowserTab) -> List<Text> { tab.texts(css("#sandbox .placing")) }

test "Between widens the gaps, and Center leaves spare space on both sides" {
  set_time_limit(2m)
  tab = open_defaults()
  tab.click("Between")
  expect widths(tab, "sandbox") == "140 380 200" and places(tab) == [0.0, 180.0, 600.0]
  expect tab.texts(css("#sandbox .widened")) == ["40", "40"] and spare_labels(tab) == []
  expect tallies(tab, "sandbox") == ["140 + 380 + 200 + 80 in gaps = 800"]
  expect captions(tab) == ["Leftover space 60 px were left over, and each gap got 30 of them"]
  expect tab.value("Gap") == "10" and tab.texts(css("#sandbox .gap b")) == ["10 px"]

  tab.click("Center")
  expect places(tab) == [30.0, 180.0, 570.0] and spare_labels(tab) == ["30 spare", "30 spare"]
  expect spans(tab, "sandbox", ".final .spare") == [(0.0, 30.0), (770.0, 30.0)]
  expect tallies(tab, "sandbox") == ["140 + 380 + 200 + 20 in gaps + 60 spare = 800"]
  expect captions(tab) == ["Leftover space 60 px were left over, and each side got 30 of them"]
  expect verdicts(tab, "sandbox") == List.filled(3, "Has no appetite")
}

test "with nothing left over no box moves, and a note says why" {
  set_time_limit(2m)
  (tab, chosen) = (open_defaults(), each("At the end", "Center", "Between"))
  tab.click(chosen)
  set_container(tab, 620)
  expect widths(tab, "sandbox") == "110 290 200" and places(tab) == [0.0, 120.0, 420.0]
  expect tab.is_visible(note) == (chosen != "At the end") and captions(tab) == []
  tab.press_in(edge("sandbox"), "home")
  expect places(tab) == [0.0, 90.0, 220.0] and tab.is_visible(note) == (chosen != "At the end")
  set_container(tab, 800)
  expect not tab.is_visible(note)

  try_out(tab, "sandbox", "An article")
  tab.click(chosen)
  expect places(tab) == [0.0, 170.0, 500.0] and tab.is_visible(note) == (chosen != "At the end")
}

test "there's no note while any line has space left over" {
  tab = open_tab("/?row=300_10_wrap-center_menu-250-0-900-1-1_story-100-0-299-1-1")
  expect not tab.is_visible(note)
  set_container(tab, 299)
  expect tab.is_visible(note)
}

test "each wrapped line has its own leftover space" {
  set_time_limit(2m)
  tab = open_defaults()
  set_container(tab, 700)
  tab.click("Wrap")
  tab.click("Between")
  expect places(tab) == [0.0, 320.0, 0.0]
  expect tab.texts(css("#sandbox .widened")) == ["180"] and spare_labels(tab) == ["500 spare"]
  expect captions(tab) == [
    "Leftover space 170 px were left over, and went into the gap",
    "Leftover space 500 px were left over, and stayed after Photo, which is alone on its line",
  ]
  tab.click("Center")
  expect places(tab) == [85.0, 235.0, 250.0]
}

test "full boxes freeze in the same rounds and for the same reasons, whatever the choice" {
  set_time_limit(2m)
  tab = open_wide("/?row=900_0_nowrap_{full_boxes}")
  sharing = css("#sandbox :is(.slice, .width, .account)")
  before = (tab.texts(sharing), spans(tab, "sandbox", ".notch"))
  expect not before.1.is_empty()
  height = tab.bounding_box(css("#sandbox .stage")).height
  for (chosen, lefts, sum) in [
    ("At the end", [0.0, 130.0, 510.0], "140 spare"),
    ("Between", [0.0, 200.0, 650.0], "140 in gaps"),
    ("Center", [70.0, 200.0, 580.0], "140 spare"),
  ] {
    tab.click(chosen)
    expect places(tab) == lefts and tallies(tab, "sandbox") == ["130 + 380 + 250 + {sum} = 900"]
    expect tab.count(css("#sandbox .round")) == 2
    expect verdicts(tab, "sandbox") == List.filled(3, "Frozen at its maximum")
    expect (tab.texts(sharing), spans(tab, "sandbox", ".notch")) == before
    expect captions(tab).size == (if chosen == "At the end" { 0 } else { 1 })

    // Otherwise the buttons would move from under the pointer.
    expect (tab.bounding_box(css("#sandbox .stage")).height - height).abs() < 0.5
  }
}

test "the CSS and the browser's own row follow the choice" {
  set_time_limit(2m)
  tab = open_defaults()
  tab.click("Between")
  tab.click("The CSS")
  expect tab.has_text(css("#sandbox .panel"), "gap: 10px; justify-content: space-between;")
  left = tab.bounding_box(css(".real-row")).x
  expect tab.bounding_boxes(css(".real-row > div")).map(it => it.x - left) == [0.0, 180.0, 600.0]
}

test "a link and Undo keep the choice, and a starter puts it back at the end" {
  set_time_limit(2m)
  tab = open_defaults()
  tab.click("Between")
  tab.click("Copy a link")
  other = open_wide("/?{try (try tab.copied()).cut('?').1}")
  expect choice(other) == ["Between"] and places(other) == [0.0, 180.0, 600.0]
  try_out(other, "sandbox", "An article")
  expect choice(other) == ["At the end"]
  other.click("Undo")
  expect choice(other) == ["Between"] and places(other) == [0.0, 180.0, 600.0]
}

test "an older link has its space at the end, and one with an unknown choice is refused" {
  set_time_limit(2m)
  boxes = "logo-120-0-900-0-1_cart-100-0-900-0-1"
  tab = open_wide("/?row=800_10_nowrap_{boxes}")
  expect choice(tab) == ["At the end"] and tab.count(css("#sandbox .alert")) == 0
  expect places(tab) == [0.0, 130.0] and spare_labels(tab) == ["570 spare"]
  tab.click("Between")
  expect places(tab) == [0.0, 700.0]
  damaged = open_tab("/?row=800_10_nowrap-around_{boxes}")
  expect damaged.count(css("#sandbox .alert")) == 1 and widths(damaged, "sandbox") == "160 320 260"
}
