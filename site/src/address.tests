import random
import test_tabs { BrowserTab, css, open_blank_tab, open_tab, wait }
import ./acting { Hand, try_out }
import ./reading { tallies, widths }
import ./targets { button, edge, slider_for }

with test_tabs

test "the address is left alone until the sandbox changes, and then a reload keeps the row" {
  tab = open_tab("/")
  wait(1s)
  expect tab.address() == "/"
  tab.click("Remove Menu")
  wait(1s)
  tab.reload()
  expect widths(tab, "sandbox") == "450 300"
}

test "a change that's taken back is taken out of the address too" {
  tab = open_tab("/")
  for gap in ["0", "10"] {
    tab.type("Gap", gap)
    wait(1s)
  }

  tab.reload()
  expect widths(tab, "sandbox") == "160 320 260"
}

test "a copied link has the very latest change" {
  tab = open_tab("/?row=500_8_wrap_menu-120-100-160-2-3")
  expect tallies(tab, "sandbox") == ["160 + 340 spare = 500"]
  tab.type("Gap", "9")
  tab.click("Copy a link")
  expect (try tab.copied()).ends_with("/?row=500_9_wrap_menu-120-100-160-2-3#sandbox")
}

test "a link may spell out what a copied one leaves out" {
  tab = open_tab("/?row=500_10_nowrap-end_menu-120-0-900-1-1-0-0-0#sandbox")
  expect tab.count(css("#sandbox .alert")) == 0 and widths(tab, "sandbox") == "500"
  tab.click("Copy a link")
  expect (try tab.copied()).ends_with("?row=500_10_nowrap_menu-120-0-900-1-1#sandbox")
}

test "a damaged link says so, until the reader makes a row of their own" {
  tab = open_tab("/?row=500_8_wrap_{each("menu-120-130", "menu-120-0-45-1-1-0-0-30")}")
  expect widths(tab, "sandbox") == "160 320 260"
  expect tab.count(css("#sandbox .alert")) == 1
  tab.click("Add Cart")
  wait(1s)
  expect tab.count(css("#sandbox .alert")) == 0
}

test "a link opens at the sandbox, and saving to the address doesn't scroll the page" {
  tab = open_tab("/?row=500_8_wrap_menu-120-100-160-2-3#sandbox")
  wait(1s)
  expect tab.bounding_box(css("#sandbox")).y < 200.0
  tab.type("Gap", "9")
  tab.hover(css("h1"))
  before = tab.bounding_box(css("h1")).y
  wait(1s)
  expect tab.address().contains("500_9") and tab.bounding_box(css("h1")).y == before
}

test "a reload straight after a change keeps it" {
  tab = open_tab("/")
  tab.click("Remove Menu")
  tab.reload()
  expect widths(tab, "sandbox") == "450 300"
}

test "going Back to another section leaves the latest row in the address" {
  tab = open_tab("/")
  tab.visit("/#sandbox")
  tab.click("Remove Menu")
  wait(1s)
  tab.back()
  wait(1s)
  expect widths(tab, "sandbox") == "450 300"
  tab.reload()
  expect widths(tab, "sandbox") == "450 300"
}

test "after any step, the address brings back the row that's on show" {
  set_time_limit(5m)
  (tab, other) = (open_tab("/"), open_blank_tab())
  tab.visit("/#sandbox")
  var rng = random.new(each(0..3))
  for step in rng.sample([0, 1, 2, 3, 4, 5, 6, 7], 8) {
    match step {
      0 => tab.click("Wrap")
      1 => tab.type("Gap", "25")
      2 => tab.type(slider_for("Menu", :preferred), "300")
      3 => tab.press_in(edge("sandbox"), "left")
      4 => tab.click(css(".editors > li:last-child .title button"))
      5 => tab.click(css(".shelf button:first-child"))
      6 => try_out(tab, "sandbox", "A site header")
      else => tab.back()
    }

    other.visit(tab.address())
    expect tallies(other, "sandbox") == tallies(tab, "sandbox")
  }
}

const last_figure = "the last figure"

fn is_on_screen(tab: BrowserTab, target: Str) -> Bool { 0.0 <= tab.bounding_box(target).y < 844.0 }

test "Back returns to the aside after she does what it says, and Forward to her row" {
  set_time_limit(2m)
  tab = Hand.mouse.open("/")
  tab.click(last_figure)
  try_out(tab, "sandbox", "Browser defaults")
  tab.back()
  wait(2s)
  expect is_on_screen(tab, last_figure)
  tab.forward()
  wait(2s)
  expect is_on_screen(tab, edge("sandbox")) and widths(tab, "sandbox") == "140 380 200"
}

test "Back and Forward return to her places, and keep her row, whatever she has changed" {
  set_time_limit(10m)
  hand = each(Hand.mouse, Hand.finger)
  tab = hand.open(each("/", "/?row=500_8_wrap_menu-120-100-160-2-3_cart-90-0-900-1-1#sandbox"))
  var rng = random.new(1)
  for change in rng.sample([0, 1, 2, 3, 4], 5) {
    tab.hover(last_figure)
    aside = tab.bounding_box(last_figure).y
    hand.press(tab, last_figure)
    match change {
      0 => tab.click("Wrap")
      1 => tab.type("Gap", "25")
      2 => tab.press_in(edge("sandbox"), "left")
      3 => try_out(tab, "sandbox", "A site header")

      // The edge is still sliding when she goes Back.
      else => tab.click(button("sandbox", "Four rounds"))
    }

    tab.back()
    wait(2s)
    expect (tab.bounding_box(last_figure).y - aside).abs() < 1.0
    (row, address) = (tallies(tab, "sandbox"), tab.address())
    tab.forward()
    wait(2s)
    expect tab.bounding_box(css("#sandbox")).y < 200.0
    expect tallies(tab, "sandbox") == row and tab.address() == address
  }
}
