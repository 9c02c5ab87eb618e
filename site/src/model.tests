// A plain version of the layout, written from README.md. It calls none of the page's code.
import ./box { Box }
import ./scene { Scene }

// The box's exact share, in the last round that it took part in, was `pot * weight / total_weight`.
pub data PlainBox {
  box: Box,
  weight: Int,
  width: Int,
  pot: Int = 0,
  total_weight: Int = 0,
  frozen_in: Int? = none,
}

// `rows` has the preferred widths, and then the widths after each round.
pub data PlainLine { slack: Int, boxes: List<PlainBox>, rows: List<List<Int>> }

pub fn PlainBox.moved(self) -> Int { (@width - @box.preferred).abs() }

pub fn PlainLine.frozen(self) -> List<PlainBox> { @boxes.filter(it => it.frozen_in is not none) }

// The spare space or the overflow that the line ends with.
pub fn PlainLine.leftover(self) -> Int { @slack.abs() - @boxes.sum(it => it.moved()) }

pub fn plain_lines(scene: Scene) -> List<PlainLine> {
  var lines = List<PlainLine>(), first = 0
  while first < scene.boxes.size {
    var boxes: List<Box> = scene.boxes[first..]
    while scene.wraps and boxes.size > 1 and slack_of(boxes, scene) < 0 { _ = boxes.pop() }
    lines.push(plain_line(boxes, slack_of(boxes, scene)))
    first += boxes.size
  }

  lines
}

fn slack_of(boxes: [Box], scene: Scene) -> Int {
  scene.container + scene.gap - boxes.sum(box => box.preferred + scene.gap)
}

fn plain_line(given: [Box], slack: Int) -> PlainLine {
  var line = PlainLine { slack, boxes: [], rows: [given.map(box => Int(box.preferred))] }
  for box in given {
    weight = if slack > 0 { box.appetite } else { box.give * box.preferred }
    line.boxes.push(PlainBox { box, weight, width: box.preferred })
  }

  while slack != 0 and line.boxes.any(it => it.frozen_in is none and it.weight > 0) {
    frozen = line.frozen().size
    line.offer_shares()
    is_last = line.frozen().size == frozen
    if is_last { line.hand_out_odd_pixels() }
    line.rows.push(line.boxes.map(it => it.width))
    if is_last { break }
  }

  line
}

fn PlainLine.direction(self) -> Int { @slack.clamp(-1, 1) }

fn PlainLine.offer_shares(edit self) {
  (round, direction) = (@rows.size, @direction())
  pot = @slack.abs() - @frozen().sum(it => it.moved())
  total_weight = @boxes.sum(it => it.weight) - @frozen().sum(it => it.weight)
  for edit it in @boxes {
    if it.frozen_in is not none { continue }
    (it.pot, it.total_weight) = (pot, total_weight)
    exact = F64(it.box.preferred) + F64(direction * pot * it.weight) / F64(total_weight)
    if not (F64(it.box.minimum) <= exact <= F64(it.box.maximum)) { it.frozen_in = round }
    whole = it.box.preferred + direction * (pot * it.weight / total_weight)
    it.width = whole.clamp(it.box.minimum, it.box.maximum)
  }
}

fn PlainLine.hand_out_odd_pixels(edit self) {
  odd = @leftover()
  queue = List
    .filled_by(@boxes.size, i => i)
    .filter(i => @boxes[i].frozen_in is none)
    .sorted_by(i => -(@boxes[i].pot * @boxes[i].weight % @boxes[i].total_weight))
  for i in queue[..odd] { @boxes[i].width += @direction() }
}
