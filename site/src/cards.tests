import test_tabs { css, open_tab }
import ./reading { control, enter, verdicts, widths }

with test_tabs

test "each card has its own box's numbers and reason" {
  tab = open_tab("/")
  expect tab.texts(css("#opening .title b")) == ["160 px", "320 px", "260 px"]
  expect tab.texts(css("#opening .facts")) == [
    "prefers 120 · min 100 · max 160 · appetite 1",
    "prefers 220 · min 90 · appetite 1",
    "prefers 160 · min 100 · max 300 · appetite 1",
  ]
  expect verdicts(tab, "opening") == ["Frozen at its maximum", "Took its share", "Took its share"]
  expect tab.texts(css("#opening .why"))[..2] == [
    "In round 1 its share of the spare space came to 80 px, but its maximum of 160 px let it take only 40.",
    "Menu took 40 of the 240 spare px and froze. Its appetite is 1 out of 2, so it takes 100 of the other 200.",
  ]
}

test "a slider changes just its own box" {
  tab = open_tab("/")
  tab.type(control("freezing", "Logo maximum"), "150")
  expect widths(tab, "freezing") == "150 250 220"
  expect tab.value(control("freezing", "Logo maximum, exactly")) == "150"
}

test "a field ignores nonsense, and takes a blank or a huge maximum to mean none" {
  tab = open_tab("/")
  field = control("freezing", "Logo maximum, exactly")
  enter(tab, field, "wide")
  expect widths(tab, "freezing") == "130 260 230"
  enter(tab, field, "")
  expect widths(tab, "freezing") == "190 230 200"
  enter(tab, field, "99999")
  tab.press("tab")
  expect widths(tab, "freezing") == "190 230 200" and tab.value(field) == ""
}

test "a maximum below the preferred width leaves that alone" {
  tab = open_tab("/")
  enter(tab, control("freezing", "Logo maximum, exactly"), "64")
  expect tab.texts(css("#freezing .facts"))[0] == "prefers 100 · appetite 1"
  expect widths(tab, "freezing") == "64 306 250"
}

test "a slider that goes to its end and back leaves the box as it was" {
  tab = open_tab("/")
  tab.press_in(control("freezing", "Logo maximum"), "home")
  tab.type(control("freezing", "Logo maximum"), "130")
  expect tab.texts(css("#freezing .facts"))[0] == "prefers 100 · appetite 1"
  expect widths(tab, "freezing") == "130 260 230"
}
