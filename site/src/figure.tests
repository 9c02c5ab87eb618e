// No claim says what a view draws, so these read the sandbox back, and compare it with the model.
import test_tabs { BrowserTab, css, open_tab }
import ./box { Box }
import ./explanation { explain, headline, workings }
import ./link
import ./model { PlainLine, asked_of, floor_name, minimum_of, plain_lines }
import ./reading { tallies, verdicts }
import ./reason { reason_for }
import ./samples { Sample }
import ./scene { Scene }

with test_tabs

test "on random rows, a figure shows each round, accounts for each pixel and explains each box" {
  set_time_limit(5m)
  tab = open_tab("/")
  family = each(0..3)
  for seed in 100..124 {
    scene = [Sample.seeded(u32(seed)), :outside(u32(seed)), :filled(u32(seed))][family].scene()
    tab.visit("/?row={link.write(scene)}")
    if scene.wraps { tab.click(css("#sandbox .bar .switch input")) }
    check_numbers(tab, scene)
    check_places(tab, scene)
    check_cards(tab, scene)
  }
}

// A line with no rounds is still drawn twice, at its start and at its end.
fn lanes(scene: Scene) -> List<List<Int>> {
  plain_lines(scene)
    .flat_map(line => if line.rows.size == 1 { line.rows + line.rows } else { line.rows })
}

fn check_numbers(tab: BrowserTab, scene: Scene) {
  lines = plain_lines(scene)
  widths = lanes(scene).flat_map(row => row)
  expect tab.texts(css("#sandbox .lane .width")) == widths.map(width => "{width}")
  expect tab.texts(css("#sandbox .final .leftover span"))
    == lines.filter_map(line => leftover_label(line))
  expect tab.texts(css("#sandbox .wish")) == scene.boxes.filter_map(wish_of)
  expect tallies(tab, "sandbox") == lines.map(line => sum_for(line, scene))
}

fn wish_of(box: Box) -> Text? {
  prefers = "{box.name()} prefers {asked_of(box)}"
  verb = if floor_name(box) == "longest word" { "holds it at" } else { "is" }
  if asked_of(box) < minimum_of(box) {
    return "{prefers}, but its {floor_name(box)} {verb} {minimum_of(box)}"
  }

  if asked_of(box) > box.maximum { return "{prefers}, but its maximum is {box.maximum}" }
  none
}

fn leftover_label(line: PlainLine) -> Text? {
  pixels = line.leftover()
  if pixels == 0 { return none }
  "{pixels} {if line.slack > 0 { "spare" } else { "overflow" }}"
}

fn sum_for(line: PlainLine, scene: Scene) -> Text {
  var sum = line.boxes.map(it => "{it.width}").join(" + ")
  gaps = (line.boxes.size - 1) * scene.gap
  if gaps > 0 { sum += " + {gaps} in gaps" }
  if leftover_label(line) is some(label) {
    sum += " {if line.slack > 0 { "+" } else { "−" }} {label}"
  }

  "{sum} = {scene.container}"
}

// The container's frame is the ruler, since a long row is drawn smaller than life.
fn drawn(tab: BrowserTab, scene: Scene, selector: Str) -> List<(F64, F64)> {
  if tab.count(css("#sandbox {selector}")) == 0 { return [] }
  frame = tab.bounding_box(css("#sandbox .frame"))
  zoom = F64(scene.container) / frame.width
  tab.bounding_boxes(css("#sandbox {selector}"))
    .map(it => (((it.x - frame.x) * zoom).round(), (it.width * zoom).round()))
}

fn check_places(tab: BrowserTab, scene: Scene) {
  expect drawn(tab, scene, ".lane > :not(.word)")
    == lanes(scene).flat_map(row => places(row, scene))

  var paddings = List<(F64, F64)>(), words = List<(F64, F64)>(), spills = List<(F64, F64)>()
  for line in plain_lines(scene) {
    var left = 0.0
    for it in line.boxes {
      (side, right) = (F64(it.box.side_padding), left + F64(it.width))
      if side > 0.0 { paddings += [(left, side), (right - side, side)] }
      if it.box.word > 0 { words.push((left + side, F64(it.box.word))) }
      if it.spill() > 0 { spills.push((right - side, F64(it.spill()))) }
      left = right + F64(scene.gap)
    }
  }

  expect drawn(tab, scene, ".lane .padding") == paddings
  expect drawn(tab, scene, ".word") == words and drawn(tab, scene, ".word .spill") == spills
}

// The left edge and the width of each box, and then of any spare space or overflow.
fn places(widths: [Int], scene: Scene) -> List<(F64, F64)> {
  var found = List<(F64, F64)>(), right = -Int(scene.gap)
  for width in widths {
    found.push((F64(right + scene.gap), F64(width)))
    right += scene.gap + width
  }

  leftover = (scene.container - right).abs()
  if leftover > 0 {
    found.push((F64(min(right, scene.container)), F64(leftover)))
  }

  found
}

fn check_cards(tab: BrowserTab, scene: Scene) {
  boxes = plain_lines(scene).flat_map(line => line.boxes)
  expect tab.texts(css("#sandbox .title strong")) == boxes.map(it => it.box.name())
  expect tab.texts(css("#sandbox .title b")) == boxes.map(it => "{it.width} px")
  expect tab.count(css("#sandbox .remedy"))
    == verdicts(tab, "sandbox").count(it => it.ends_with("longest word"))
  for it in boxes {
    expect tab.texts(css("#sandbox .kind-{it.box.kind.name} .spilling")).join("")
      == (if it.spill() > 0 { "Its longest word spills by {it.spill()} px." } else { "" })
    expect tab.count(css("#sandbox .final .frozen.kind-{it.box.kind.name}"))
      == (if it.frozen_in is none { 0 } else { 1 })
    expect tab.count(css("#sandbox .final .held.kind-{it.box.kind.name}"))
      == (if it.weight == 0 and it.width != asked_of(it.box) { 1 } else { 0 })
  }

  var headlines = List<Text>(), sentences = List<Text>(), sums = List<Text>()
  for line in scene.lines() {
    for i in 0..line.end.slots.size {
      headlines.push(headline(reason_for(line, i)))
      sentences.push(explain(line, i))
      sums += workings(line.end.slots[i])
    }
  }

  expect verdicts(tab, "sandbox") == headlines
  expect tab.texts(css("#sandbox .why")) == sentences
  expect tab.texts(css("#sandbox .working")) == sums
}
