// What a field accepts, what it refuses, and what its note says.
import random
import test_tabs { BrowserTab, css, open_tab, role }
import ./acting { Hand, enter, set_container, try_out }
import ./box { Setting }
import ./reading { container, notes, tallies, verdicts, widths }
import ./targets {
  auto_for, container_field, container_label, control, field_for, field_label, slider_for,
}

with test_tabs

test "a typed width is kept within the figure, and a blank one changes nothing" {
  tab = open_tab("/")
  field = container_field(section: "opening")
  for (typed, kept) in [
    ("523", "523"), ("5000", "900"), ("901", "900"), ("-4", "100"), ("", "100"),
  ] {
    enter(tab, field, typed)
    tab.press("tab")
    expect container(tab, "opening") == kept and tab.value(field) == kept
  }
}

test "a field ignores nonsense, and takes a blank or a huge maximum to mean none" {
  tab = open_tab("/")
  field = field_for("Logo", :maximum, section: "freezing")
  enter(tab, field, "wide")
  expect widths(tab, "freezing") == "130 260 230"
  enter(tab, field, "")
  expect widths(tab, "freezing") == "190 230 200"
  enter(tab, field, "99999")
  tab.press("tab")
  expect widths(tab, "freezing") == "190 230 200" and tab.value(field) == ""
}

test "typing the very number that auto came to turns it off, but passing through its field doesn't" {
  tab = open_tab("/?row=600_10_nowrap_menu-auto-auto-900-1-1")
  tab.press_in(field_for("Menu", :minimum), "tab")
  expect tab.is_checked(auto_for("Menu", :minimum))
  tab.type(field_for("Menu", :minimum), "0")
  tab.press(each("enter", "tab"))
  expect not tab.is_checked(auto_for("Menu", :minimum))
}

test "a maximum of 1200 becomes none, and a note says why" {
  tab = open_tab("/")
  field = field_for("Story", :maximum)
  enter(tab, field, "1200")
  tab.press("tab")
  expect tab.value(field) == ""
  expect tab.has_text(css("#sandbox .box-card.kind-story"), "Widths here stop at 900")
}

test "every field either keeps a typed number, or says beside itself what it became" {
  set_time_limit(5m)
  tab = open_tab("/")
  fields = Setting.all.map(setting => (field_label("Menu", setting), 0, Int(setting.most)))
  for (label, least, most) in fields + [(container_label, 100, 900)] {
    status = css("#sandbox [aria-label=\"{label}\"] + [role=status]")
    for typed in [most + 1, 1200, most, least - 1, least, most - 1] {
      enter(tab, control("sandbox", label), "{typed}")
      tab.press("tab")
      (kept, note) = (tab.value(control("sandbox", label)), tab.texts(status).join(""))
      bound = if typed < least { "start at {least}" } else { "stop at {most}" }
      became = "here {bound}. So {typed} became {if kept == "" { "none" } else { kept }}."
      expect if kept == "{typed}" { note == "" } else { note.ends_with(became) }

      // A screen reader only hears of a change to a status that was already there.
      expect tab.attribute(status, "role") == "status"
    }
  }
}

test "a fraction gets a notice and no note, and each kind of number has its own note" {
  tab = open_tab("/")
  tab.type(field_for("Menu", :appetite), "0.5")
  tab.press("tab")
  expect tab.value(field_for("Menu", :appetite)) == "1" and notes(tab) == []
  expect tab.has_text(role(:alert), "This isn't valid.")
  enter(tab, field_for("Menu", :appetite), "9")
  enter(tab, field_for("Story", :padding), "60")
  enter(tab, field_for("Photo", :word), "900")
  expect notes(tab) == [
    "Numbers here stop at 5. So 9 became 5.",
    "Paddings here stop at 50. So 60 became 50.",
    "Words here stop at 800. So 900 became 800.",
  ]
  expect widths(tab, "sandbox") == "160 320 260"
}

test "a note goes for good once its number is changed some other way" {
  tab = open_tab("/")
  enter(tab, field_for("Menu", :preferred), "1200")
  expect notes(tab) == ["Widths here stop at 900. So 1200 became 900."]
  for width in ["500", "900"] {
    tab.type(slider_for("Menu", :preferred), width)
    expect notes(tab) == []
  }
}

test "a note goes as the reader types again, and no key is lost" {
  tab = open_tab("/")
  field = field_for("Story", :maximum)
  enter(tab, field, "1200")
  for key in ["1", "3", "5"] { tab.press(key) }
  expect tab.value(field) == "135" and notes(tab) == []
}

test "a note moves nothing, so a click that leaves its field still lands" {
  set_time_limit(2m)
  tab = open_tab("/")
  tab.resize(each(360, 1280), 900)
  height = tab.bounding_box(
    css("#sandbox .editors > li:first-child .box-card > .knob:first-of-type")
  ).height
  bar = tab.bounding_box(css("#sandbox .container"))
  enter(tab, field_for("Menu", :preferred), "1200")
  tab.type(container_field(), "1200")
  tab.click("Wrap")
  expect tab.is_checked("Wrap")
  expect notes(tab).size == 2
  expect tab.bounding_boxes(css("#sandbox .knob")).all(knob => knob.height == height)
  now = tab.bounding_box(css("#sandbox .container"))
  expect (now.width, now.height) == (bar.width, bar.height)
  expect not tab.overflows_horizontally(css("html"))
}

// Refuses an entry as Story's minimum, in "Browser defaults" at 500 px, and leaves the field.
fn after_refusal(text: Str) -> BrowserTab {
  tab = open_tab("/")
  try_out(tab, "sandbox", "Browser defaults")
  set_container(tab, 500)
  enter(tab, field_for("Story", :minimum), text)
  tab.click(css("#sandbox h2"))
  tab
}

test "passing through a field after a refused entry leaves auto on" {
  set_time_limit(2m)
  tab = after_refusal(each("auto", "150px", "150.5"))
  tab.press_in(auto_for("Story", :minimum), "tab")
  expect tab.is_focused(field_for("Story", :minimum))
  tab.press("tab")
  expect tab.is_checked(auto_for("Story", :minimum))
  enter(tab, field_for("Story", :word), "300")
  expect tallies(tab, "sandbox") == ["80 + 320 + 200 + 20 in gaps − 120 overflow = 500"]
  expect verdicts(tab, "sandbox")[1] == "Frozen at its longest word"
}

test "after a refused entry, typing the number that's shown still turns auto off" {
  set_time_limit(2m)
  tab = after_refusal("150px")
  tab.type(field_for("Story", :minimum), "120")
  tab.press("tab")
  expect not tab.is_checked(auto_for("Story", :minimum))
  enter(tab, field_for("Story", :word), "300")
  expect widths(tab, "sandbox") == "80 200 200"
  expect tab.texts(css("#sandbox .spilling")) == ["Its longest word spills by 120 px."]
}

// A finger's tab is in Chromium, which tells a field of keys that edit nothing, such as Enter.
test "nothing that's done in any field changes the row, short of typing a number" {
  set_time_limit(10m)
  hand = each(Hand.mouse, Hand.finger)
  address = "/?row=500_10_nowrap_menu-auto-auto-900-0-1-120-60-10"
  tab = hand.open(address)
  if hand == :finger { tab.click(css("#sandbox summary")) }
  var rng = random.new(1)
  fields = Setting.all.map(setting => field_for("Menu", setting))
  for field in fields + [container_field()] {
    shown = tab.value(field)
    refused = ["auto", "{shown}px", "150.5", "-", "", "99999999999999999999"]
    for entry in rng.sample(refused, refused.size) + [shown] {
      // In the last round, she only goes to the field.
      if entry == shown { tab.focus(field) } else { tab.type(field, entry) }
      for key in rng.sample(["enter", "end", "escape", "left"], rng.below(4)) { tab.press(key) }
      if rng.below(2) == 0 { tab.press("tab") } else { hand.press(tab, css("#sandbox .verdict")) }

      tab.press_in(field, "end")
      tab.press(rng.sample(["home", "enter", "delete"], 1)[0])
      tab.press("shift+tab")
      expect tab.address() == address and tab.value(field) == shown
    }
  }
}
