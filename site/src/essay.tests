// These check that each figure does what its section and its buttons say.
import test_tabs { BrowserTab, css, open_tab }
import ./acting { set_container, try_out }
import ./marks { marks_of }
import ./reading { container, tallies, verdicts, widths }
import ./targets { auto_for, control, slider_for }
import ./words { listed }

with test_tabs

fn widths_for(tab: BrowserTab, section: Str, example: Str) -> Text {
  try_out(tab, section, example)
  widths(tab, section)
}

fn frozen(tab: BrowserTab, section: Str) -> List<Text> {
  tab.texts(css("#{section} .final .frozen .name"))
}

fn says(tab: BrowserTab, section: Str, words: Str) -> Bool {
  tab.has_text(css("#{section} .prose"), words)
}

test "spare space goes by appetite" {
  tab = open_tab("/")
  expect widths(tab, "growing") == "220 340 200"
  expect widths_for(tab, "growing", "Search is hungrier") == "180 420 160"
  expect widths_for(tab, "growing", "Only Search eats") == "120 540 100"
  expect widths_for(tab, "growing", "An odd pixel") == "154 273 133"
  try_out(tab, "growing", "Nobody’s hungry")
  expect tallies(tab, "growing") == ["120 + 240 + 100 + 20 in gaps + 300 spare = 780"]
  expect tab.texts(css("#growing .round")) == ["No rounds no box on this line has an appetite"]
}

test "a full box freezes" {
  tab = open_tab("/")
  expect frozen(tab, "freezing") == ["Logo"]
  expect widths_for(tab, "freezing", "Nobody freezes") == "120 160 130"
  expect frozen(tab, "freezing") == []
  expect widths_for(tab, "freezing", "A chain reaction") == "130 360 250"
  expect tab.count(css("#freezing .round")) == 3
}

test "an aside leads to the setting for leftover space, and the reader's row is still there" {
  tab = open_tab("/?row=500_8_nowrap-center_menu-120-100-160-2-3")
  expect tab.has_text(css("#freezing .aside"), "try “Leftover space”")
  tab.click(css("#freezing .aside a"))
  expect tab.address() == "/?row=500_8_nowrap-center_menu-120-100-160-2-3#sandbox"
  expect tab.is_visible(control("sandbox", "Leftover space"))
}

test "missing space is a shared bill" {
  tab = open_tab("/")
  expect tab.texts(css("#shrinking .change")) == ["−30", "−90", "−40"]
  expect widths_for(tab, "shrinking", "Each loses half") == "75 225 100"
  expect widths_for(tab, "shrinking", "Photo is softer") == "130 390 120"
  expect widths_for(tab, "shrinking", "Menu won’t give") == "150 339 151"
  expect verdicts(tab, "shrinking")[0] == "Has no give"
}

test "a box refuses at its minimum, and the row overflows below 450" {
  tab = open_tab("/")
  expect widths(tab, "refusing") == "140 346 154"
  expect widths_for(tab, "refusing", "Photo refuses too") == "140 240 130"
  try_out(tab, "refusing", "The last pixel")
  expect tallies(tab, "refusing") == ["140 + 160 + 130 + 20 in gaps = 450"]
  try_out(tab, "refusing", "Overflow")
  expect tallies(tab, "refusing") == ["140 + 160 + 130 + 20 in gaps − 110 overflow = 340"]
  expect frozen(tab, "refusing") == ["Menu", "Story", "Photo"]
}

test "equal columns stay equal until a share falls short of the minimum" {
  tab = open_tab("/")
  expect tallies(tab, "columns") == ["240 + 240 + 240 + 20 in gaps = 740"]
  expect tab.texts(css("#columns .wish")) == ["Menu prefers 0, but its minimum is 200"]
  expect says(tab, "columns", "a minimum of 200.")
  expect says(tab, "columns", "at 740 pixels each column gets 240,")
  expect widths_for(tab, "columns", "Only just") == "200 200 200"
  expect verdicts(tab, "columns")[0] == "Took its share"

  try_out(tab, "columns", "Menu holds out")
  expect tallies(tab, "columns") == ["200 + 140 + 140 + 20 in gaps = 500"]
  expect verdicts(tab, "columns")[0] == "Frozen at its minimum"
  expect tab.texts(css("#columns .why"))[0]
    .starts_with("In round 1 its share of the spare space came to 160 px")
  expect tab.texts(css("#columns .caption")).last() == "Round 2 40 px to take back"
  expect says(tab, "columns", "At 500, a share is only 160.")
  expect says(tab, "columns", "hands out 40 pixels too many")

  expect widths_for(tab, "columns", "A tug of war") == "200 110 110"
  expect tab.texts(css("#columns .held.kind-story .width")) == ["130"]
}

test "a long word holds its box, a minimum of 0 lets it spill, and padding makes columns unequal" {
  set_time_limit(2m)
  tab = open_tab("/")
  expect tallies(tab, "inside") == ["120 + 240 + 120 + 20 in gaps = 500"]
  expect verdicts(tab, "inside")[1] == "Frozen at its longest word"
  expect tab.texts(css("#inside .why"))[1]
    .contains("came to 160 px, but its longest word of 240 px")
  expect says(tab, "inside", "at 500 pixels, with a word of 240 in Story. Its share is only 160,")
  expect says(tab, "inside", "the others get 120 each.")
  expect widths_for(tab, "inside", "Room for the word") == "260 260 260"

  expect widths_for(tab, "inside", "min-width: 0") == "160 160 160"
  expect tab.texts(css("#inside .spilling")) == ["Its longest word spills by 80 px."]
  expect tab.count(css("#inside .word .spill")) == 1 and tab.count(css("#inside .overflow")) == 0
  expect says(tab, "inside", "Every column is 160,") and says(tab, "inside", "spills by 80 pixels.")
  tab.click(auto_for("Story", :minimum, section: "inside"))
  expect widths(tab, "inside") == "120 240 120"

  expect widths_for(tab, "inside", "Menu has padding") == "200 140 140"
  expect tab.value(slider_for("Menu", :padding, section: "inside")) == "30"
  expect says(
    tab,
    "inside",
    "30 pixels on each side, and the equal columns come to 200, 140 and 140.",
  )
}

test "a box can lose an odd pixel as its container gains one, as the aside says" {
  tab = open_tab("/")
  expect tab.has_text(css("#growing .aside"), "lose an odd pixel as its container gains one")
  try_out(tab, "sandbox", "Four rounds")
  for (width, story) in [(370, "52"), (371, "51")] {
    set_container(tab, width)
    expect tab.texts(css("#sandbox .final .kind-story .width")) == [story]
  }
}

test "each wrapped line shares its own space" {
  tab = open_tab("/")
  expect tallies(tab, "wrapping")
    == ["110 + 480 + 10 in gaps = 600", "410 + 180 + 10 in gaps = 600"]
  expect verdicts(tab, "wrapping")
    == ["Has no appetite", "Took its share", "Took its share", "Frozen at its maximum"]
  expect widths_for(tab, "wrapping", "Just fits") == "110 220 260 120"
  expect widths_for(tab, "wrapping", "One pixel less") == "110 263 346 180"
  expect widths_for(tab, "wrapping", "A line each") == "110 200 200 180"
}

test "wrapped lines show their rounds when asked" {
  tab = open_tab("/")
  expect tab.count(css("#wrapping .round")) == 0
  tab.click(css("#wrapping .switch input"))
  expect tab.texts(css("#wrapping .slice")) == ["260", "140", "60", "10"]
}

test "a box that grows alone on its line doesn't deny that a box on another line grows" {
  tab = open_tab("/")
  expect tab.texts(css("#wrapping .change")) == ["+260", "+150", "+60"]
  expect tab.texts(css("#wrapping .why"))[1]
    == "No other box on its line can grow, so it takes all of the 260 spare px."
}

test "the numbers in the essay's sentences are those of its figures" {
  tab = open_tab("/")
  wants = tab.texts(css("#growing .lane:not(.final) .width"))
  (gap, total) = (scenes.growing[0].scene.gap, scenes.growing[0].scene.lines()[0].start.used())
  expect says(
    tab,
    "growing",
    "want {listed(wants)} pixels, and two gaps of {gap} bring that to {total}.",
  )

  cuts = tab.texts(css("#shrinking .slice"))
  expect says(tab, "shrinking", ": {cuts[1]} pixels to Menu’s {cuts[0]}.")

  overflow =
    try marks_of(scenes.refusing[0].scene).first_where(it => it.below.has("the row overflows"))
  expect says(tab, "refusing", "Below {overflow.width} pixels")

  var edges = List<Text>(), searches = List<Text>()
  for example in ["Just fits", "One pixel less"] {
    try_out(tab, "wrapping", example)
    edges.push(container(tab, "wrapping"))
    searches += tab.texts(css("#wrapping .final .kind-search .width"))
  }

  expect says(tab, "wrapping", "from {edges[0]} pixels to {edges[1]}, and")
  expect says(tab, "wrapping", "Search jumps from {searches[0]} to {searches[1]},")
}

test "the example in README.md has the widths and the rounds that it says" {
  boxes = "menu-100-0-130-1-1_story-200-0-900-1-1_photo-100-0-900-1-1"
  tab = open_tab("/?row=600_10_nowrap_{boxes}#sandbox")
  expect tallies(tab, "sandbox") == ["130 + 275 + 175 + 20 in gaps = 600"]
  expect tab.texts(css("#sandbox .caption")) == [
    "Preferred widths 180 px spare",
    "Round 1 180 px to share, and Menu hits its maximum",
    "Round 2 30 px still to share",
  ]
  expect tab.texts(css("#sandbox .slice")) == ["30", "60", "60", "15", "15"]
}
