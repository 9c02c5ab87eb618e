import random
import test_tabs { BrowserTab, css, open_blank_tab, open_tab, wait }
import ./acting { enter, set_container, try_out }
import ./box { widest }
import ./reading { tallies, widths }
import ./targets { edge, field_for, slider_for }

with test_tabs

test "a reader builds a row" {
  tab = open_tab("/")
  tab.click("Add Cart")
  tab.type("Gap", "20")
  expect tallies(tab, "sandbox") == ["145 + 245 + 185 + 125 + 60 in gaps = 760"]
  tab.type(slider_for("Cart", :appetite), "2")
  expect widths(tab, "sandbox") == "140 240 180 140"
  enter(tab, field_for("Cart", :preferred), "250")
  tab.type(slider_for("Cart", :give), "0")
  expect widths(tab, "sandbox") == "108 198 144 250"
  tab.click("Wrap")
  expect tallies(tab, "sandbox") == ["160 + 310 + 250 + 40 in gaps = 760", "760 = 760"]
}

// A box's numbers, as its fields show them.
fn numbers(tab: BrowserTab, kind: Kind) -> List<Int> {
  fields = Setting.all.map(setting => field_for(kind.label, setting))
  fields.map(field => tab.value(field).to_int() else widest)
}

test "what a knob does depends on where it ends up, and not on the way there" {
  set_time_limit(2m)
  tab = open_tab("/")
  var rng = random.new(1)
  for start in scenes.article.boxes {
    var box = start
    for setting in rng.sample(Setting.all, Setting.all.size) {
      slider = slider_for(box.name(), setting)
      end = rng.below(setting.most / setting.step + 1) * setting.step
      for value in [0, setting.most, end] {
        tab.type(slider, "{value}")
        tab.press_in(edge("sandbox"), "left")
      }

      box = box.adjusted(setting, end)
      expect numbers(tab, box.kind) == Setting.all.map(each => box.get(each))
    }
  }
}

test "a knob doesn't bring back the numbers of a row that's been replaced" {
  tab = open_tab("/")
  tab.type(slider_for("Menu", :preferred), "0")
  try_out(tab, "sandbox", "Equal columns")
  tab.type(slider_for("Menu", :preferred), "130")
  expect numbers(tab, :menu) == [130, 0, widest, 1, 1, 0, 0, 0]
}

test "Undo puts a box back in its place, and keeps later changes" {
  tab = open_tab("/")
  tab.click("Remove Menu")
  expect widths(tab, "sandbox") == "450 300"
  tab.type("Gap", "0")
  tab.click("Undo")
  expect widths(tab, "sandbox") == "160 330 270"
}

test "Undo gives a box that was added again its own numbers back, and makes no twin" {
  tab = open_tab("/")
  tab.click("Remove Menu")
  tab.click("Add Menu")
  tab.click("Undo")
  expect tab.texts(css("#sandbox .final .name")) == ["Story", "Photo", "Menu"]
  expect numbers(tab, :menu) == [120, 100, 160, 1, 1, 0, 0, 0]
}

test "undoing a starter doesn't throw away the work that was done on it" {
  tab = open_tab("/")
  tab.click("Add Cart")
  try_out(tab, "sandbox", "Equal columns")
  tab.type(slider_for("Menu", :appetite), "4")
  tab.click("Undo")
  expect numbers(tab, :menu) == [120, 100, 160, 1, 1, 0, 0, 0]
  expect tab.is_visible("Undo")
  tab.click("Undo")
  expect numbers(tab, :menu) == [0, 0, widest, 4, 1, 0, 0, 0]
}

test "Undo brings back what was lost, and all that's been made since is one more Undo away" {
  set_time_limit(5m)
  tab = open_tab("/")
  tab.type(slider_for("Menu", :give), "3")
  lost = numbers(tab, :menu)
  loss = each("Remove Menu", "A site header")
  tab.click(loss)
  wait(1s)
  if tab.is_visible("Add Menu") { tab.click("Add Menu") }
  tab.click(each("Wrap", if loss == "Remove Menu" { "Add Cart" } else { "Add Photo" }))
  tab.type(slider_for("Menu", :appetite), each("1", "4"))
  made = (numbers(tab, :menu), tallies(tab, "sandbox"))
  tab.click(each("The boxes", "The CSS"))
  tab.click("Undo")
  tab.click("The boxes")
  expect numbers(tab, :menu) == lost
  if tab.is_visible("Undo") { tab.click("Undo") }
  expect (numbers(tab, :menu), tallies(tab, "sandbox")) == made
}

test "a starter with only its container changed gets no Undo, but one that wraps does" {
  tab = open_tab("/")
  set_container(tab, 333)
  expect widths(tab, "sandbox") == "100 113 100"
  try_out(tab, "sandbox", "Four rounds")
  expect not tab.is_visible("Undo") and widths(tab, "sandbox") == "60 160 165 200 133 132"
  tab.click("Wrap")
  try_out(tab, "sandbox", "An article")
  expect tab.is_visible("Undo")
}

test "removals that are undone out of order reorder the boxes" {
  boxes = "logo-100-0-900-1-1_menu-100-0-900-1-1_cart-100-0-900-1-1"
  tab = open_tab("/?row=600_10_nowrap_{boxes}#sandbox")
  for name in ["Logo", "Menu"] {
    tab.click("Remove {name}")
    wait(1s)
  }

  // The oldest toast comes last.
  for name in ["Logo", "Menu"] {
    expect tab.has_text(css(".toast:last-child"), "{name} was removed.")
    tab.click(css(".toast:last-child button", text: "Undo"))
    wait(1s)
  }

  expect tab.texts(css("#sandbox .final .name")) == ["Menu", "Logo", "Cart"]
  expect widths(tab, "sandbox") == "194 193 193"
}

test "an Undo is offered for ten seconds, and then the change stands" {
  tab = open_tab("/")
  tab.click("Remove Menu")
  wait(8s)
  expect tab.is_visible("Undo") and widths(tab, "sandbox") == "450 300"
  wait(4s)
  expect not tab.is_visible("Undo") and widths(tab, "sandbox") == "450 300"
}

test "the last box can't be removed" {
  tab = open_tab("/")
  tab.click("Remove Menu")
  tab.click("Remove Story")
  expect tab.is_disabled("Remove Photo")
  expect tallies(tab, "sandbox") == ["300 + 460 spare = 760"]
}

test "the starters do what they say, and one that replaces the reader's work can be undone" {
  tab = open_tab("/")
  try_out(tab, "sandbox", "Equal columns")
  expect widths(tab, "sandbox") == "240 240 240" and not tab.is_visible("Undo")
  tab.type("Gap", "40")
  try_out(tab, "sandbox", "Four rounds")
  expect tab.count(css("#sandbox .round")) == 4
  tab.click("Undo")
  expect widths(tab, "sandbox") == "220 220 220"
}

test "a minimum that its share meets leaves equal columns equal" {
  tab = open_tab("/")
  try_out(tab, "sandbox", "Equal columns")
  enter(tab, field_for("Menu", :minimum), "200")
  expect widths(tab, "sandbox") == "240 240 240"
  set_container(tab, 500)
  expect widths(tab, "sandbox") == "200 140 140"
  tab.reload()
  expect widths(tab, "sandbox") == "200 140 140"
    and numbers(tab, :menu) == [0, 200, widest, 1, 1, 0, 0, 0]
  enter(tab, field_for("Menu", :minimum), "0")
  expect widths(tab, "sandbox") == "160 160 160"
}

test "the boxes can be put in another order" {
  tab = open_tab("/")
  tab.press_in(css(".editors > li:first-child > button"), "space")
  tab.press("right")
  tab.press("space")
  expect widths(tab, "sandbox") == "320 160 260"
}

test "the longest row stays inside a phone's screen" {
  boxes = Kind.all.map(kind => "{kind.name}-900-900-900-5-5").join("_")
  tab = open_tab("/?row=900_40_nowrap_{boxes}")
  tab.resize(360, 740)
  expect tab.texts(css("#sandbox .final .overflow")) == ["4700 overflow"]
  for panel in Panel.all {
    tab.click(panel.label)
    expect not tab.overflows_horizontally(css("html"))
  }
}

test "on a phone, what's inside a box is folded into a line until it's wanted" {
  tab = open_blank_tab()
  tab.resize(360, 740)
  tab.visit("/?row=500_10_nowrap_menu-120-0-900-1-1-200-60-10_story-100-0-900-1-1")
  expect tab.texts(css("#sandbox summary span"))
    == ["content 200 · word 60 · padding 2 × 10", "nothing"]
  expect tab.bounding_boxes(css("#sandbox details")).all(fold => fold.height < 32.0)
  expect not tab.is_visible(field_for("Menu", :word))
  tab.click(css("#sandbox .kind-menu summary"))
  enter(tab, field_for("Menu", :word), "70")
  expect tab.is_visible(field_for("Menu", :word))
  expect numbers(tab, :menu) == [120, 0, widest, 1, 1, 200, 70, 10]
}

test "nothing that a reader does at random breaks the page" {
  set_time_limit(5m)
  open_tab("/").run_random_steps(120)
}
