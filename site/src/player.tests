import test_tabs { BrowserTab, css, open_tab, wait }
import ./acting { try_out }
import ./reading { container, tallies, widths }
import ./targets { button, edge, slider_for }

with test_tabs

test "an example slides the edge over, and undoes the reader's changes" {
  tab = open_tab("/")
  tab.type(slider_for("Logo", :maximum, section: "freezing"), "900")
  tab.click(button("freezing", "Everybody’s full"))
  wait(300ms)
  expect 640 < (try container(tab, "freezing").to_int()) < 900
  wait(1s)
  expect tallies(tab, "freezing") == ["130 + 380 + 250 + 20 in gaps + 120 spare = 900"]
  expect tab.texts(css("#freezing .final .spare")) == ["120 spare"]
  expect tab.texts(css("#freezing [aria-pressed=true]")) == ["Everybody’s full"]
  expect container(tab, "opening") == "760"
}

test "the reader's own move, or another example, takes over from a slide" {
  tab = open_tab("/")
  tab.click(button("opening", "Too tight"))
  wait(200ms)
  tab.press_in(edge("opening"), "end")
  wait(1s)
  expect container(tab, "opening") == "900"
  tab.click(button("opening", "Too tight"))
  try_out(tab, "opening", "An exact fit")
  expect widths(tab, "opening") == "120 220 160"
  expect tab.is_disabled(button("opening", "Play the rounds"))
}

test "the edge jumps for a reader who wants less motion" {
  tab = open_tab("/")
  tab.set_reduced_motion(true)
  tab.click(button("opening", "Too tight"))
  expect container(tab, "opening") == "220"
}

test "a replay shows the rounds in turn, and then ends" {
  tab = open_tab("/")
  playing = css("#opening .playing .caption b")
  tab.click(button("opening", "Play the rounds"))
  wait(1s)
  expect tab.texts(playing) == ["Round 1"]
  wait(2s)
  expect tab.texts(playing) == ["Round 2"]
  wait(1s)
  expect tab.count(playing) == 0
}

test "Stop ends a replay, and so does moving the edge" {
  tab = open_tab("/")
  try_out(tab, "opening", "Play the rounds")
  try_out(tab, "opening", "Stop")
  expect tab.count(css(".playing")) == 0
  try_out(tab, "opening", "Play the rounds")
  expect tab.count(css(".playing")) == 1
  tab.press_in(edge("opening"), "left")
  wait(1s)
  expect tab.count(css(".playing")) == 0
}

test "a replay opens hidden rounds, plays them on all lines at once, and hides them again" {
  tab = open_tab("/")
  tab.click(button("wrapping", "Play the rounds"))
  wait(1s)
  for (first, second) in [("Round 1", "Round 1"), ("", "Round 2")] {
    expect playing_on(tab, 1) == first and playing_on(tab, 2) == second
    expect not tab.is_checked(css("#wrapping .switch input"))
    expect widths(tab, "wrapping") == "110 480 410 180"
    wait(2s)
  }

  expect tab.count(css("#wrapping .round")) == 0
  expect not tab.is_checked(css("#wrapping .switch input"))
  expect widths(tab, "wrapping") == "110 480 410 180"
}

// The title of the round that's playing on one of the wrapping figure's lines.
fn playing_on(tab: BrowserTab, line: Int) -> Text {
  tab.texts(css("#wrapping :nth-child({line} of .rounds) .playing .caption b")).join(" ")
}
