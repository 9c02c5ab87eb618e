import test_tabs { BrowserTab, css, open_tab }
import ./acting { enter, set_container, try_out }
import ./reading { tallies, verdicts, widths }
import ./targets { auto_for, field_for, slider_for }

with test_tabs

test "each card has its own box's numbers and reason" {
  tab = open_tab("/")
  expect tab.texts(css("#opening .title b")) == ["160 px", "320 px", "260 px"]
  expect tab.texts(css("#opening .facts")) == [
    "prefers 120 · min 100 · max 160 · appetite 1",
    "prefers 220 · min 90 · appetite 1",
    "prefers 160 · min 100 · max 300 · appetite 1",
  ]
  expect verdicts(tab, "opening") == ["Frozen at its maximum", "Took its share", "Took its share"]
  expect tab.texts(css("#opening .why"))[..2] == [
    "In round 1 its share of the spare space came to 80 px, but its maximum of 160 px let it take only 40.",
    "Menu took 40 of the 240 spare px and froze. Its appetite is 1 out of 2, so it takes 100 of the other 200.",
  ]
}

test "a slider changes just its own box" {
  tab = open_tab("/")
  tab.type(slider_for("Logo", :maximum, section: "freezing"), "150")
  expect widths(tab, "freezing") == "150 250 220"
  expect tab.value(field_for("Logo", :maximum, section: "freezing")) == "150"
}

test "a maximum below the preferred width leaves that alone" {
  tab = open_tab("/")
  enter(tab, field_for("Logo", :maximum, section: "freezing"), "64")
  expect tab.texts(css("#freezing .facts"))[0] == "prefers 100 · appetite 1"
  expect widths(tab, "freezing") == "64 306 250"
}

test "a slider that goes to its end and back leaves the box as it was" {
  tab = open_tab("/")
  tab.press_in(slider_for("Logo", :maximum, section: "freezing"), "home")
  tab.type(slider_for("Logo", :maximum, section: "freezing"), "130")
  expect tab.texts(css("#freezing .facts"))[0] == "prefers 100 · appetite 1"
  expect widths(tab, "freezing") == "130 260 230"
}

fn says(tab: BrowserTab, kind: Kind, words: Str) -> Bool {
  tab.has_text(css("#sandbox .box-card.kind-{kind.name}"), words)
}

test "a long word holds its column, until a typed minimum takes over" {
  tab = open_tab("/")
  try_out(tab, "sandbox", "Equal columns")
  enter(tab, field_for("Story", :content), "600")
  enter(tab, field_for("Story", :word), "240")
  tab.click(auto_for("Story", :minimum))
  set_container(tab, 800)
  expect widths(tab, "sandbox") == "260 260 260" and says(tab, :story, "Took its share")
  set_container(tab, 500)
  expect widths(tab, "sandbox") == "120 240 120" and says(tab, :story, "Frozen at its longest word")
  expect says(tab, :story, "In round 1 its share of the spare space came to 160 px")
  expect says(tab, :story, "Write min-width: 0, and the word lets go.")

  tab.click(auto_for("Story", :minimum))
  expect tab.value(field_for("Story", :minimum)) == "240"
  expect widths(tab, "sandbox") == "120 240 120" and says(tab, :story, "Frozen at its minimum")
  expect not says(tab, :story, "min-width")

  enter(tab, field_for("Story", :minimum), "0")
  expect tallies(tab, "sandbox") == ["160 + 160 + 160 + 20 in gaps = 500"]
  expect says(tab, :story, "Took its share") and says(tab, :story, "spills by 80 px")
  set_container(tab, 739)
  expect widths(tab, "sandbox") == "240 240 239" and not says(tab, :story, "spills")
  set_container(tab, 738)
  expect widths(tab, "sandbox") == "240 239 239" and says(tab, :story, "spills by 1 px")
}

test "with a browser's defaults, boxes start at their content and stop at their words" {
  tab = open_tab("/")
  try_out(tab, "sandbox", "Browser defaults")
  expect tallies(tab, "sandbox") == ["140 + 380 + 200 + 20 in gaps + 60 spare = 800"]
  set_container(tab, 620)
  expect widths(tab, "sandbox") == "110 290 200"
  set_container(tab, 400)
  expect widths(tab, "sandbox") == "80 120 200" and tab.count(css("#sandbox .spilling")) == 0
  expect tallies(tab, "sandbox") == ["80 + 120 + 200 + 20 in gaps − 20 overflow = 400"]
  tab.click("Wrap")
  set_container(tab, 740)
  expect widths(tab, "sandbox") == "140 380 200" and tallies(tab, "sandbox").size == 1
  set_container(tab, 739)
  expect widths(tab, "sandbox") == "140 380 200"
  expect tallies(tab, "sandbox")[1] == "200 + 539 spare = 739"
}

test "auto survives a reload and an Undo, and follows the content" {
  tab = open_tab("/")
  try_out(tab, "sandbox", "Browser defaults")
  set_container(tab, 620)
  expect widths(tab, "sandbox") == "110 290 200"
  tab.reload()
  enter(tab, field_for("Story", :content), "480")
  for loss in ["Remove Story", "An article"] {
    tab.click(loss)
    tab.click("Undo")
    expect tab.is_checked(auto_for("Story", :preferred))
      and tab.is_checked(auto_for("Story", :minimum))
    expect tab.value(field_for("Story", :preferred)) == "500"
    expect widths(tab, "sandbox") == "92 308 200"
  }
}

test "a box that its padding holds still shows the preferred width that was typed" {
  tab = open_tab("/")
  try_out(tab, "sandbox", "Equal columns")
  enter(tab, field_for("Menu", :padding), "30")
  set_container(tab, 500)
  expect widths(tab, "sandbox") == "200 140 140"
    and says(tab, :menu, "on top of its 60 px of padding")
  enter(tab, field_for("Menu", :appetite), "0")
  expect widths(tab, "sandbox") == "60 210 210" and says(tab, :menu, "Held at its padding")
  expect tab.value(field_for("Menu", :preferred)) == "0"
}

test "a picture that's wider than its maximum spills, and cuts the auto minimum" {
  tab = open_tab("/?row=600_10_nowrap_menu-200-0-900-1-1_photo-auto-auto-250-1-1-400-400-0")
  expect widths(tab, "sandbox") == "340 250" and says(tab, :photo, "Held at its maximum")
  expect says(tab, :photo, "spills by 150 px")
  set_container(tab, 300)
  expect widths(tab, "sandbox") == "40 250" and says(tab, :photo, "spills by 150 px")
  expect says(tab, :photo, "Its maximum cut its auto minimum to 250")
}

test "an auto minimum that the maximum has cut is still put down to the word" {
  tab = open_tab("/?row=300_10_nowrap_story-0-auto-100-0-1-240-240-0#sandbox")
  expect widths(tab, "sandbox") == "100"
  expect verdicts(tab, "sandbox") == ["Held at its longest word"]
  expect says(tab, :story, "Its longest word spills by 140 px.")
  expect says(tab, :story, "Its maximum cut its auto minimum to 100, from word 240")
}

test "a number turns auto off, and turning it on changes no other number" {
  tab = open_tab("/?row=600_10_nowrap_menu-auto-auto-250-1-1-200-100-0")
  tab.type(slider_for("Menu", :minimum), "400")
  expect not tab.is_checked(auto_for("Menu", :minimum))
    and tab.is_checked(auto_for("Menu", :preferred))
  tab.click(auto_for("Menu", :minimum))
  expect tab.value(field_for("Menu", :minimum)) == "100"
  expect tab.value(field_for("Menu", :maximum)) == "400"
}
