// No claim says what a view draws, so these read the sandbox back, and compare it with the model.
import test_tabs { BrowserTab, css, open_tab }
import ./box { Box }
import ./explanation { explain, headline, workings }
import ./link
import ./model { PlainLine, asked_of, floor_name, minimum_of, plain_lines }
import ./placing { Justify }
import ./reading { spans, tallies, verdicts }
import ./reason { reason_for }
import ./samples { Sample, filled_scene }
import ./scene { Scene }

with test_tabs

test "on random rows, a figure shows each round, accounts for each pixel and explains each box" {
  set_time_limit(5m)
  tab = open_tab("/")
  family = each(0..3)
  for seed in 100..124 {
    scene = [Sample.seeded(u32(seed)), :outside(u32(seed)), :filled(u32(seed))][family].scene()
    check_figure(tab, scene)
  }
}

test "it does so with the leftover space elsewhere too, and each slice leads to its own box" {
  set_time_limit(5m)
  tab = open_tab("/")
  justify = each(Justify.center, Justify.between)
  scenes = List.filled_by(200, seed => Scene { ..filled_scene(seed), justify })
  for scene in scenes.filter(has_space_left)[..12] {
    check_figure(tab, scene)
    check_ribbons(tab, scene)
  }
}

fn has_space_left(scene: Scene) -> Bool {
  plain_lines(scene).any(line => line.boxes.size > 1 and line.slack > 0 and line.misfit() > 0)
}

fn check_figure(tab: BrowserTab, scene: Scene) {
  tab.visit("/?row={link.write(scene)}")
  if scene.wraps { tab.click(css("#sandbox .bar .switch input")) }
  check_numbers(tab, scene)
  check_places(tab, scene)
  check_cards(tab, scene)
}

// A line with no rounds is still drawn twice, at its start and at its end.
fn lanes(line: PlainLine) -> List<List<Int>> {
  if line.rows.size == 1 { line.rows + line.rows } else { line.rows }
}

fn check_numbers(tab: BrowserTab, scene: Scene) {
  lines = plain_lines(scene)
  widths = lines.flat_map(line => lanes(line)).flat_map(row => row)
  expect tab.texts(css("#sandbox .lane .width")) == widths.map(width => "{width}")
  expect tab.texts(css("#sandbox .final .stretch span"))
    == lines.flat_map(line => stretch_labels(line, scene))
  expect tab.texts(css("#sandbox .widened"))
    == lines.flat_map(line => gaps_of(line, scene)).filter(gap => gap > scene.gap).map(it => "{it}")
  expect tab.texts(css("#sandbox .wish")) == scene.boxes.filter_map(wish_of)
  expect tallies(tab, "sandbox") == lines.map(line => sum_for(line, scene))
}

fn wish_of(box: Box) -> Text? {
  prefers = "{box.name()} prefers {asked_of(box)}"
  verb = if floor_name(box) == "longest word" { "holds it at" } else { "is" }
  if asked_of(box) < minimum_of(box) {
    return "{prefers}, but its {floor_name(box)} {verb} {minimum_of(box)}"
  }

  if asked_of(box) > box.maximum { return "{prefers}, but its maximum is {box.maximum}" }
  none
}

fn gaps_of(line: PlainLine, scene: Scene) -> List<Int> {
  line.spaces(scene.gap, scene.justify)[1..line.boxes.size]
}

// The spare space on each side that has some.
fn spares_of(line: PlainLine, scene: Scene) -> List<Int> {
  spaces = line.spaces(scene.gap, scene.justify)
  [spaces[0], spaces[line.boxes.size]].filter(pixels => pixels > 0)
}

fn overflows(line: PlainLine) -> Bool { line.slack < 0 and line.misfit() > 0 }

fn stretch_labels(line: PlainLine, scene: Scene) -> List<Text> {
  if overflows(line) { return ["{line.misfit()} overflow"] }
  spares_of(line, scene).map(pixels => "{pixels} spare")
}

fn sum_for(line: PlainLine, scene: Scene) -> Text {
  var sum = line.boxes.map(it => "{it.width}").join(" + ")
  (gaps, spare) = (gaps_of(line, scene).sum(), spares_of(line, scene).sum())
  if gaps > 0 { sum += " + {gaps} in gaps" }
  if spare > 0 { sum += " + {spare} spare" }
  if overflows(line) { sum += " − {line.misfit()} overflow" }
  "{sum} = {scene.container}"
}

fn check_places(tab: BrowserTab, scene: Scene) {
  // The container's frame is the ruler, since a long row is drawn smaller than life.
  zoom = F64(scene.container) / tab.bounding_box(css("#sandbox .frame")).width
  var expected = List<(F64, F64)>()
  for line in plain_lines(scene) {
    rows = lanes(line)
    expected += rows[..rows.size - 1].flat_map(row => places(row, scene))
    expected += finished_places(line, scene)
  }

  expect spans(tab, "sandbox", ".lane > :not(.word)", zoom: zoom) == expected

  var paddings = List<(F64, F64)>(), words = List<(F64, F64)>(), spills = List<(F64, F64)>()
  for line in plain_lines(scene) {
    for i, it in line.boxes {
      left = F64(line.lefts(scene.gap, scene.justify)[i])
      (side, right) = (F64(it.box.side_padding), left + F64(it.width))
      if side > 0.0 { paddings += [(left, side), (right - side, side)] }
      if it.box.word > 0 { words.push((left + side, F64(it.box.word))) }
      if it.spill() > 0 { spills.push((right - side, F64(it.spill()))) }
    }
  }

  expect spans(tab, "sandbox", ".lane .padding", zoom: zoom) == paddings
  expect spans(tab, "sandbox", ".word", zoom: zoom) == words
  expect spans(tab, "sandbox", ".word .spill", zoom: zoom) == spills
}

// The left edge and the width of each box, and then of any spare space or overflow.
fn places(widths: [Int], scene: Scene) -> List<(F64, F64)> {
  var found = List<(F64, F64)>(), right = -Int(scene.gap)
  for width in widths {
    found.push((F64(right + scene.gap), F64(width)))
    right += scene.gap + width
  }

  misfit = (scene.container - right).abs()
  if misfit > 0 { found.push((F64(min(right, scene.container)), F64(misfit))) }

  found
}

// The same for a finished row, whose widened gaps come after its boxes.
fn finished_places(line: PlainLine, scene: Scene) -> List<(F64, F64)> {
  if overflows(line) { return places(line.boxes.map(it => it.width), scene) }
  (lefts, spaces) = (line.lefts(scene.gap, scene.justify), line.spaces(scene.gap, scene.justify))
  var found = List.filled_by(lefts.size, i => (F64(lefts[i]), F64(line.boxes[i].width)))
  for i, right in lefts + [scene.container] {
    usual = if 0 < i < lefts.size { scene.gap } else { 0 }
    if spaces[i] > usual { found.push((F64(right - spaces[i]), F64(spaces[i]))) }
  }

  found
}

// A ribbon that adds to a box has to end at that box's right edge, in the row just below it.
fn check_ribbons(tab: BrowserTab, scene: Scene) {
  for at, line in plain_lines(scene) {
    for round in 1..line.rows.size {
      row = line.rows[round]
      lefts = if round + 1 == line.rows.size {
        line.lefts(scene.gap, scene.justify)
      } else {
        List.filled_by(row.size, i => row[..i].sum() + i * scene.gap)
      }

      for i, it in line.boxes {
        gain = row[i] - line.rows[round - 1][i]
        if gain <= 0 { continue }
        rounds = "#sandbox :nth-child({at + 1} of .rounds) > :nth-child({round} of .round)"
        ribbon = tab.attribute(css("{rounds} path.kind-{it.box.kind.name}"), "d") else ""
        expect ribbon.contains(" {lefts[i] + row[i] - gain} 3 h{gain} ")
      }
    }
  }
}

fn check_cards(tab: BrowserTab, scene: Scene) {
  boxes = plain_lines(scene).flat_map(line => line.boxes)
  expect tab.texts(css("#sandbox .title strong")) == boxes.map(it => it.box.name())
  expect tab.texts(css("#sandbox .title b")) == boxes.map(it => "{it.width} px")
  expect tab.count(css("#sandbox .remedy"))
    == verdicts(tab, "sandbox").count(it => it.ends_with("longest word"))
  for it in boxes {
    expect tab.texts(css("#sandbox .kind-{it.box.kind.name} .spilling")).join("")
      == (if it.spill() > 0 { "Its longest word spills by {it.spill()} px." } else { "" })
    expect tab.count(css("#sandbox .final .frozen.kind-{it.box.kind.name}"))
      == (if it.frozen_in is none { 0 } else { 1 })
    expect tab.count(css("#sandbox .final .held.kind-{it.box.kind.name}"))
      == (if it.weight == 0 and it.width != asked_of(it.box) { 1 } else { 0 })
  }

  var headlines = List<Text>(), sentences = List<Text>(), sums = List<Text>()
  for line in scene.lines() {
    for i in 0..line.end.slots.size {
      headlines.push(headline(reason_for(line, i)))
      sentences.push(explain(line, i))
      sums += workings(line.end.slots[i])
    }
  }

  expect verdicts(tab, "sandbox") == headlines
  expect tab.texts(css("#sandbox .why")) == sentences
  expect tab.texts(css("#sandbox .working")) == sums
}
