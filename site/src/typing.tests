// A number that's typed without Enter, and the press that follows it, both count.
import test_tabs { BrowserTab, css, wait }
import ./reading { Hand, button, container, control, field_for, tallies, try_out, widths }

with test_tabs

fn open_header(hand: Hand) -> BrowserTab {
  tab = hand.open("/")
  tab.set_reduced_motion(true)
  try_out(tab, "sandbox", "A site header")
  tab
}

test "a link that's copied straight after typing has the typed number" {
  set_time_limit(2m)
  hand = each(Hand.mouse, Hand.finger)
  tab = open_header(hand)
  tab.type(control("sandbox", "Container width"), "800")
  hand.press(tab, "Copy a link")
  expect widths(tab, "sandbox") == "110 235 290 135"
  expect tab.is_visible("The link is copied.")
  expect (try tab.copied()).ends_with(
    "?row=800_10_wrap_logo-110-110-900-0-1_menu-220-100-900-1-1_search-260-160-900-2-1"
      + "_cart-120-80-180-1-1#sandbox"
  )
}

test "Center is chosen straight after typing a width that adds a line" {
  set_time_limit(2m)
  hand = each(Hand.mouse, Hand.finger)
  tab = open_header(hand)
  tab.type(field_for("Search", :preferred), "500")

  // A browser makes up for a change of height that's above the screen.
  tab.hover(css("#sandbox .stage"))
  hand.press(tab, "Center")
  expect tab.attribute("Center", "aria-pressed") == "true"
  expect widths(tab, "sandbox") == "110 480 600 180"
  expect tab.texts(css("#sandbox .final .spare")) == ["210 spare", "210 spare"]
}

test "the CSS is shown, or the rounds are played, straight after typing a container" {
  set_time_limit(2m)
  hand = each(Hand.mouse, Hand.finger)
  (label, sign) = each(("The CSS", ".real-row"), ("Play the rounds", ".playing"))
  tab = open_header(hand)
  tab.type(control("sandbox", "Container width"), "300")
  hand.press(tab, button("sandbox", label))
  expect container(tab, "sandbox") == "300" and tab.count(css("#sandbox {sign}")) > 0
}
