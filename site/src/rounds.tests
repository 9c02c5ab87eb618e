import test_tabs { css, open_tab }
import ./reading { spans }
import ./targets { edge }

with test_tabs

test "each round has its caption, its slices and the row that it leaves" {
  tab = open_tab("/")
  tab.press_in(edge("opening"), "end")
  expect tab.texts(css("#opening .caption")) == [
    "Preferred widths 380 px spare",
    "Round 1 380 px to share, and Menu hits its maximum",
    "Round 2 88 px still to share, and Photo hits its maximum",
    "Round 3 30 px still to share",
  ]
  expect tab.texts(css("#opening .slice")).join(" ") == "40 126 126 44 14 30"
  expect tab.texts(css("#opening .lane .width")).join(" ")
    == "120 220 160 160 346 286 160 390 300 160 420 300"
  expect tab.texts(css("#opening .final .frozen .name")) == ["Menu", "Photo"]
  expect tab.attribute(css("#opening .round path.kind-menu"), "d")
    == "M520 0 C520 1 120 2 120 3 h40 C160 2 560 1 560 0 Z"
}

test "too much isn't drawn as overflow, and the slices that undo it are cuts" {
  tab = open_tab("/?row=620_10_nowrap_menu-0-300-900-1-1_story-0-0-180-1-1_photo-0-0-900-1-1")
  expect tab.count(css("#sandbox .too-much")) == 1 and tab.count(css("#sandbox .overflow")) == 0
  expect tab.texts(css("#sandbox .held .width")) == ["300", "180"]
  expect tab.texts(css("#sandbox .slice:not(.cut)")) == ["180", "200"]
  expect tab.texts(css("#sandbox .cutting .slice.cut")) == ["30", "50"]
}

test "the figure shows what a box prefers, and each row in which a limit holds it" {
  tab = open_tab("/?row=800_10_nowrap_logo-50-120-900-1-1_menu-600-0-250-1-1_story-100-0-900-1-1")
  tab.resize(1280, 900)
  expect tab.texts(css("#sandbox .caption"))[0] == "Starting widths 310 px spare"
  expect tab.texts(css("#sandbox .wish"))
    == ["Logo prefers 50, but its minimum is 120", "Menu prefers 600, but its maximum is 250"]
  expect spans(tab, "sandbox", ".ruler") == [(0.0, 50.0), (130.0, 600.0)]
  expect spans(tab, "sandbox", ".held") == [(0.0, 120.0), (130.0, 250.0), (250.0, 250.0)]
}

test "the mark for a box of 0 px takes no room" {
  tab = open_tab("/?row=300_10_nowrap_menu-0-0-900-1-1_story-400-0-900-1-1")
  tab.resize(1280, 900)
  expect spans(tab, "sandbox", ".final .zero.kind-menu") == [(0.0, 0.0)]
  expect spans(tab, "sandbox", ".final .box:not(.zero)") == [(10.0, 290.0)]
}

test "the slices are drawn in the spare space, and the gains at the ends of their boxes" {
  tab = open_tab("/")
  tab.resize(1280, 900)
  expect spans(tab, "opening", ".slice")
    == [(520.0, 40.0), (560.0, 80.0), (640.0, 80.0), (720.0, 20.0), (740.0, 20.0)]
  expect spans(tab, "opening", ".final .gain") == [(120.0, 40.0), (390.0, 100.0), (660.0, 100.0)]
}
