// A number that's typed without Enter, and the press that follows it, both count.
import test_tabs { BrowserTab, css, wait }
import ./acting { Hand, set_container, try_out }
import ./box { Setting }
import ./link
import ./reading { container, tallies, widths }
import ./scenes
import ./targets {
  auto_for, auto_label, button, container_field, control, edge, field_for, slider_for,
}

with test_tabs

fn open_header(hand: Hand) -> BrowserTab {
  tab = hand.open("/")
  tab.set_reduced_motion(true)
  try_out(tab, "sandbox", "A site header")
  tab
}

test "a link that's copied straight after typing has the typed number" {
  set_time_limit(2m)
  hand = each(Hand.mouse, Hand.finger)
  tab = open_header(hand)
  tab.type(container_field(), "800")
  hand.press(tab, "Copy a link")
  expect widths(tab, "sandbox") == "110 235 290 135"
  expect tab.is_visible("The link is copied.")
  expect (try tab.copied()).ends_with(
    "?row=800_10_wrap_logo-110-110-900-0-1_menu-220-100-900-1-1_search-260-160-900-2-1"
      + "_cart-120-80-180-1-1#sandbox"
  )
}

test "Center is chosen straight after typing a width that adds a line" {
  set_time_limit(2m)
  hand = each(Hand.mouse, Hand.finger)
  tab = open_header(hand)
  tab.type(field_for("Search", :preferred), "500")

  // A browser makes up for a change of height that's above the screen.
  tab.hover(css("#sandbox .stage"))
  hand.press(tab, "Center")
  expect tab.attribute("Center", "aria-pressed") == "true"
  expect widths(tab, "sandbox") == "110 480 600 180"
  expect tab.texts(css("#sandbox .final .spare")) == ["210 spare", "210 spare"]
}

test "the CSS is shown, or the rounds are played, straight after typing a container" {
  set_time_limit(2m)
  hand = each(Hand.mouse, Hand.finger)
  (label, sign) = each(("The CSS", ".real-row"), ("Play the rounds", ".playing"))
  tab = open_header(hand)
  tab.type(container_field(), "300")
  hand.press(tab, button("sandbox", label))
  expect container(tab, "sandbox") == "300" and tab.count(css("#sandbox {sign}")) > 0
}

fn header_link() -> Text { "/?row={link.write(scenes.header)}" }

// All of the sandbox is on screen, so the browser can't hide a move by scrolling.
fn open_tall(hand: Hand) -> BrowserTab {
  tab = hand.open(header_link())
  tab.set_reduced_motion(true)
  tab.resize(hand.screen_width, if hand == :finger { 3000 } else { 1800 })
  tab
}

// Types a number in the sandbox and acts, once with Enter between the two and once without.
fn expect_no_need_for_enter(tab: BrowserTab, panel: Str, field: Str, text: Str, act: fn()) {
  outcomes = [true, false].map(presses_enter => {
    tab.visit(header_link())
    if panel != "The boxes" { tab.click(panel) }
    tab.type(field, text)
    if presses_enter { tab.press("enter") }
    act()
    tab.screen()
  })

  expect outcomes[1] == outcomes[0]
}

// The buttons and switches that have words of their own, and one of each kind of those that repeat.
fn controls(tab: BrowserTab, panel: Str) -> List<Text> {
  if panel == "The marks" {
    return [css("#sandbox .marks li:first-child button"), css("#sandbox .chart")]
  }

  selector = "#sandbox :is(button, .switch)"
  labels = tab.texts(css(selector)).filter(label => label != "")
  labels.map(label => css(selector, text: label)) + [
    "Remove Menu",
    "Move Menu",
    auto_for("Menu", :minimum),
    css("#sandbox .kind-menu summary"),
    field_for("Menu", :give),
  ]
}

test "every control acts straight after typing just as it does after Enter" {
  set_time_limit(10m)
  hand = each(Hand.mouse, Hand.finger)
  (panel, field, text) = each(
    ("The boxes", field_for("Menu", :preferred), "500"),
    ("The marks", container_field(), "300"),
  )

  tab = open_tall(hand)
  for target in controls(tab, panel) {
    expect_no_need_for_enter(tab, panel, field, text, () => hand.press(tab, target))
  }
}

test "every drag acts straight after typing just as it does after Enter" {
  set_time_limit(5m)
  hand = each(Hand.mouse, Hand.finger)
  tab = open_tall(hand)
  (minimum, width) = (field_for("Menu", :minimum), container_field())

  // As a minimum, 480 is above where the maximum is dragged to, so the order of the two shows.
  for (field, target, x, y) in [
    (minimum, slider_for("Menu", :maximum), -50.0, 0.0),
    (minimum, slider_for("Menu", :maximum), 0.0, 0.0),
    (minimum, control("sandbox", "Move Menu"), 0.0, 500.0),
    (minimum, edge("sandbox"), -60.0, 0.0),
    (width, edge("sandbox"), 0.0, 0.0),
    (width, control("sandbox", "Gap"), 30.0, 0.0),
  ] {
    expect_no_need_for_enter(
      tab,
      "The boxes",
      field,
      "480",
      () => hand.grab(tab, target).drop_at(tab, x, y),
    )
  }
}

test "a press that slides off its control does nothing, and the typed number still counts" {
  set_time_limit(2m)
  tab = open_tall(:mouse)
  tab.type(container_field(), "800")
  Hand.mouse.grab(tab, each("Center", auto_for("Menu", :minimum))).drop_at(tab, 0.0, -60.0)
  expect tab.address() == "/?row={link.write(scenes.header.at(800))}#sandbox"
}

test "a container that's typed while the edge slides still counts, after a slow press" {
  set_time_limit(2m)
  tab = Hand.mouse.open("/")
  tab.click(button("opening", "Too tight"))
  tab.type(container_field(section: "opening"), "400")
  grip = Hand.mouse.grab(tab, button("opening", "Play the rounds"))
  wait(200ms)
  grip.drop_at(tab, 0.0, 0.0)
  wait(1s)
  expect container(tab, "opening") == "400"
}

test "a row with no rounds can be played straight after typing a container that gives it some" {
  set_time_limit(2m)
  hand = each(Hand.mouse, Hand.finger)
  tab = hand.open("/?row={link.write(scenes.article.at(520))}")
  (field, play) = (container_field(), button("sandbox", "Play the rounds"))
  expect tab.is_disabled(play)
  tab.type(field, "300")
  hand.grab(tab, play).drop_at(tab, 0.0, 0.0)
  expect container(tab, "sandbox") == "300" and tab.count(css("#sandbox .playing")) == 1
  set_container(tab, 520)
  expect tab.is_disabled(play)
}

test "typing a minimum and then unticking auto keeps the number" {
  set_time_limit(2m)
  hand = each(Hand.mouse, Hand.finger)
  tab = hand.open("/")
  (field, auto) = (
    field_for("Story", :minimum, section: "inside"),
    auto_for("Story", :minimum, section: "inside"),
  )
  tab.type(field, "0")
  hand.press(tab, each(auto, css("#inside .is-auto .auto")))
  expect not tab.is_checked(auto) and tab.value(field) == "0"
  expect widths(tab, "inside") == "160 160 160"
  expect tab.texts(css("#inside .spilling")) == ["Its longest word spills by 80 px."]
}

test "after typing, a click unticks a ticked auto and ticks an unticked one" {
  set_time_limit(2m)
  hand = each(Hand.mouse, Hand.finger)
  tab = hand.open("/")
  try_out(tab, "sandbox", "Browser defaults")
  (field, auto) = (field_for("Menu", :preferred), auto_for("Menu", :preferred))
  tab.type(field, "200")
  hand.press(tab, auto)
  expect not tab.is_checked(auto)
  expect tallies(tab, "sandbox") == ["200 + 380 + 200 + 20 in gaps = 800"]
  tab.type(field, "250")
  hand.press(tab, auto)
  expect tab.is_checked(auto)
  expect tallies(tab, "sandbox") == ["140 + 380 + 200 + 20 in gaps + 60 spare = 800"]
}

// A typed number turns auto off and stops a replay. For these, then, Enter is no guide.
test "whatever was typed, every auto goes to the opposite of what it showed" {
  set_time_limit(5m)
  hand = each(Hand.mouse, Hand.finger)
  tab = hand.open("/?row=500_10_nowrap_menu-auto-auto-900-0-1-120-60-10")
  for setting in [Setting.preferred, :minimum] {
    (field, auto) = (field_for("Menu", setting), auto_for("Menu", setting))
    word = css("#sandbox .auto:has([aria-label=\"{auto_label("Menu", setting)}\"])")
    came_to = tab.value(field)
    for target in [auto, word] {
      for (text, kept) in [("30", "30"), (came_to, came_to), ("30px", came_to), ("", came_to)] {
        tab.type(field, text)
        hand.press(tab, target)
        expect not tab.is_checked(auto) and tab.value(field) == kept
        tab.type(field, text)
        hand.press(tab, target)
        expect tab.is_checked(auto) and tab.value(field) == came_to
      }
    }
  }
}

test "Stop still stops straight after typing, and a key then plays the rounds again" {
  set_time_limit(2m)
  hand = each(Hand.mouse, Hand.finger)
  tab = hand.open("/")
  hand.press(tab, button("opening", "Play the rounds"))
  tab.type(container_field(section: "opening"), "340")
  hand.press(tab, button("opening", "Stop"))
  expect container(tab, "opening") == "340" and tab.count(css(".playing")) == 0
  tab.press("enter")
  expect tab.count(css(".playing")) == 1
}
