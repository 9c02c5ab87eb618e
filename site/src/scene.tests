import ./link
import ./model { plain_lines }
import ./row { width_of }
import ./samples { Sample }

const three = Scene {
  boxes: [
    Box { kind: :photo, preferred: 200, minimum: 150 },
    Box { kind: :story, preferred: 300, appetite: 3 },
    Box { kind: :cart, preferred: 100 },
  ],
  container: 620,
  wraps: true,
}

fn widths_in(scene: Scene) -> List<List<Int>> {
  scene.lines().map(line => line.end.slots.map(width_of))
}

fn widths(container: Container) -> List<List<Int>> { widths_in(three.at(container)) }

test widths {
  620 => [[200, 300, 100]]
  619 => [[227, 382], [619]]
  510 => [[200, 300], [510]]
  // Cart would fit beside Photo, but may not pass Story.
  400 => [[400], [400], [400]]
  450 => [[450], [330, 110]]
  // A box that's alone on its line still shrinks, as far as its minimum.
  120 => [[150], [120], [120]]
}

// The widths after each round, with a star on those that have frozen. In a link, a box's numbers
// are its preferred width, minimum, maximum, appetite and give.
fn rounds_of(container: Container, boxes: Str) -> List<Text> {
  scene = link.parse("{container}_10_nowrap_{boxes}") else panic("the test's link is damaged")
  scene.lines()[0].rounds.map(
    row => row.slots.map(it => "{it.width()}{if it.is_frozen() { "*" } else { "" }}").join(" ")
  )
}

test "a box that prefers more than its maximum only shares when the line shrinks" {
  boxes = "menu-600-0-250-1-1_story-400-0-900-1-1"
  expect rounds_of(800, boxes) == ["250 540"]
  expect rounds_of(660, boxes) == []
  expect rounds_of(620, boxes) == ["250* 244", "250* 360"]
  expect rounds_of(410, boxes) == ["240 160"]
}

fn contest(minimum: Int, maximum: Int) -> List<Text> {
  rounds_of(620, "menu-0-{minimum}-900-1-1_story-0-0-{maximum}-1-1_photo-0-0-900-1-1")
}

test contest {
  300, 180 => ["300* 180 200", "300* 150 150"]
  210, 100 => ["210 100* 200", "250 100* 250"]
  220, 180 => ["220* 180* 200"]
}

test "starting widths decide where a row wraps, and whether it overflows" {
  boxes = [Kind.menu, :story, :photo].map(kind => Box { kind, preferred: 0, minimum: 200 })
  row = Scene { boxes, container: 620, wraps: true }
  expect widths_in(row) == [[200, 200, 200]]
  expect widths_in(row.at(619)) == [[305, 304], [619]]
  tight = Scene { boxes, container: 500 }
  expect widths_in(tight) == [[200, 200, 200]] and tight.lines()[0].end.overflow() == 120
}

test "a box with no appetite keeps its starting width" {
  expect rounds_of(600, "logo-50-120-900-0-1_search-200-0-900-1-1") == ["120 470"]
}

test "padding is left out of a shrinking box's weight, and never shrinks" {
  boxes = "menu-150-0-900-1-1-0-0-20_story-450-0-900-1-1-0-0-20_photo-200-0-900-1-1-0-0-20"
  expect rounds_of(660, boxes) == ["124 354 162"]
  expect rounds_of(100, boxes) == ["40* 40* 40*"]
  expect (try link.parse("100_10_nowrap_{boxes}")).lines()[0].end.overflow() == 40
}

test "padding makes equal columns unequal" {
  others = "story-0-0-900-1-1_photo-0-0-900-1-1"
  expect rounds_of(500, "menu-0-0-900-1-1-0-0-30_{others}") == ["200 140 140"]
  expect rounds_of(500, "menu-0-0-900-0-1-0-0-30_{others}") == ["60 210 210"]
}

test "the largest boxes fit the narrowest container, as far as their gaps allow" {
  boxes = Kind.all.map(kind => Box { kind, preferred: 900, give: 5 })
  end = Scene { boxes, container: 100, gap: 40 }.lines()[0].end
  expect end.slots.map(width_of) == [0, 0, 0, 0, 0, 0] and end.overflow() == 100
}

test "every line and every round agrees with a plain model" (sample: Sample) {
  scene = sample.scene()
  drawn =
    scene.lines().map(line => ([line.start] + line.rounds).map(row => row.slots.map(width_of)))
  expect drawn == plain_lines(scene).map(line => line.rows)
}
