import random
import test_tabs { BrowserTab, open_tab }
import ./acting { enter }
import ./reading { notes }
import ./targets { field_for, slider_for }

with test_tabs

test "a slider holds a typed 135, and an arrow goes to the next multiple of 10" {
  tab = open_tab("/")
  (slider, field) = (slider_for("Menu", :preferred), field_for("Menu", :preferred))
  for (arrow, next) in [("right", "140"), ("left", "130")] {
    enter(tab, field, "135")
    expect tab.value(slider) == "135"
    tab.press_in(slider, arrow)
    expect tab.value(slider) == next and tab.value(field) == next
  }
}

// Checks that each of Menu's sliders agrees with its field, and gives one's number.
fn agreed(tab: BrowserTab, wanted: Setting) -> Int {
  numbers = Setting.all.map(setting => tab.value(field_for("Menu", setting)).to_int() else widest)
  expect Setting.all.map(setting => tab.value(slider_for("Menu", setting)))
    == numbers.map(number => "{number}")
  numbers[Int(wanted)]
}

test "a slider holds its number, whether that was linked, typed, pushed along or stepped to" {
  set_time_limit(5m)
  tab = open_tab("/?row=500_10_nowrap_menu-123-47-899-2-3")
  expect agreed(tab, :maximum) == 899
  var rng = random.new(1)
  for setting in [Setting.preferred, :minimum, :maximum] {
    for (arrow, way) in [("left", -1), ("right", 1), ("down", -1), ("up", 1)] {
      var number = 11 + rng.below(879)
      enter(tab, field_for("Menu", setting), "{number}")
      expect agreed(tab, setting) == number
      for _ in 0..2 {
        tab.press_in(slider_for("Menu", setting), arrow)
        number += way
        while number % 10 != 0 { number += way }
        expect agreed(tab, setting) == number
      }
    }
  }
}

test "a drag still goes by tens, even from an odd number" {
  tab = open_tab("/?row=500_10_nowrap_menu-123-0-900-1-1")
  slider = slider_for("Menu", :preferred)
  tab.point_at(slider, 301.0, 14.0)
  tab.pointer_down()
  for x in [301.0, 333.0, 335.0] {
    tab.point_at(slider, x, 14.0)
    expect agreed(tab, :preferred) % 10 == 0
  }
}

test "the padding and the maximum push each other, and so do the word and the content" {
  tab = open_tab("/")
  enter(tab, field_for("Menu", :padding), "30")
  enter(tab, field_for("Menu", :maximum), "45")
  expect tab.value(field_for("Menu", :padding)) == "22"
  enter(tab, field_for("Menu", :padding), "40")
  expect tab.value(field_for("Menu", :maximum)) == "80"

  enter(tab, field_for("Story", :content), "200")
  enter(tab, field_for("Story", :word), "500")
  expect tab.value(field_for("Story", :content)) == "500"
  enter(tab, field_for("Story", :content), "1000")
  tab.press("tab")
  expect tab.value(field_for("Story", :content)) == "800"
  expect notes(tab) == ["Contents here stop at 800. So 1000 became 800."]
}
