import test_tabs { css, open_tab, wait }
import ./acting { enter, set_container, try_out }
import ./reading { container, spans, tallies, verdicts }
import ./targets { field_for, slider_for }

with test_tabs

test "a mark takes the edge to its width, and what it says happens one pixel on" {
  tab = open_tab("/")
  expect tab.texts(css("#changing .marks b")) == ["310", "358", "437", "520", "640", "840"]
  expect tab.texts(css("#changing .tick")) == tab.texts(css("#changing .marks b"))
  third = css("#changing .marks li:nth-child(3) button")
  expect tab.texts(third) == ["437 Below: Menu freezes at its minimum."]
  tab.click(third)
  wait(1s)
  expect container(tab, "changing") == "437" and verdicts(tab, "changing")[0] == "Gave up its share"
  set_container(tab, 436, section: "changing")
  expect verdicts(tab, "changing")[0] == "Frozen at its minimum"
}

test "a curve is flat where its box is frozen, and each dot is at its box's width" {
  tab = open_tab("/")

  // The chart's top is 500, so Menu's limits of 100 and 160 are drawn at 400 and 340.
  expect tab.attribute(css("#changing polyline.kind-menu"), "points")
    == "100,400 309,400 310,400 357,400 358,400 436,400 437,400 519,380 520,380 639,340 640,340 839,340 840,340 900,340"
  for (kind, height) in [("menu", "32%"), ("story", "64%"), ("photo", "52%")] {
    expect (try tab.attribute(css("#changing .dot.kind-{kind}"), "style")).contains(height)
  }
}

test "the marks follow the boxes" {
  tab = open_tab("/")
  tab.type(slider_for("Menu", :maximum, section: "changing"), "200")
  expect tab.texts(css("#changing .marks b"))[4..] == ["760", "880"]
  try_out(tab, "changing", "With wrapping")
  expect tab.texts(css("#changing .marks button"))
    .has("520 Below: Photo wraps to the next line. Above: Menu, Story and Photo start to grow.")
}

test "the chart has the row's own scale, and a click on it moves the edge there" {
  tab = open_tab("/")
  tab.resize(1280, 900)
  tab.click(css("#changing .chart > svg"))
  wait(1s)
  expect container(tab, "changing") == "470"
  expect spans(tab, "changing", ".cursor")[0].0 == 470.0
  (left, width) = spans(tab, "changing", ".tick")[0]
  expect (left + width / 2.0 - 310.0).abs() <= 1.0
}

test "the marks are ticks on the edge's path, in the chart's section and the sandbox alone" {
  tab = open_tab(
    "/?row=500_10_nowrap_menu-0-0-900-1-1_story-0-0-900-1-1-600-240-0_photo-0-0-900-1-1"
  )
  tab.resize(1280, 900)
  expect spans(tab, "changing", ".notch").map(it => it.0)
    == [310.0, 358.0, 437.0, 520.0, 640.0, 840.0]
  expect spans(tab, "sandbox", ".notch").map(it => it.0) == [739.0]
  expect tab.count(css(".notch")) == 7
  enter(tab, field_for("Story", :word), "100")
  expect spans(tab, "sandbox", ".notch").map(it => it.0) == [319.0]
}

test "a row that has no marks says so" {
  tab = open_tab("/?row=500_10_nowrap_logo-50-0-900-0-1#sandbox")
  tab.click("The marks")
  expect tab.is_visible("This row behaves the same way from 100 to 900 px.")
  expect tab.count(css("#sandbox .marks li")) == 0 and tab.count(css("#sandbox .notch")) == 0
  expect tallies(tab, "sandbox") == ["50 + 450 spare = 500"]
}
