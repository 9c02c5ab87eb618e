// A plain version of the layout, written from README.md. It calls none of the page's code.
import ./box { Box }
import ./placing { Justify }
import ./scene { Scene }

// The box's exact share, in the last round that it took part in, was `pot * weight / total_weight`.
// One that keeps its starting width has a weight of 0. `stops` has the limit that its share broke
// in each round, or "".
pub data PlainBox {
  box: Box,
  weight: Int,
  width: Int,
  pot: Int = 0,
  total_weight: Int = 0,
  frozen_in: Int? = none,
  stops: List<Text> = [],
}

// `rows` has the starting widths, and then the widths after each round.
pub data PlainLine { slack: Int, boxes: List<PlainBox>, rows: List<List<Int>> }

pub fn PlainBox.moved(self) -> Int { (@width - preferred_of(@box)).abs() }

pub fn PlainBox.spill(self) -> Int { max(@box.word + 2 * @box.side_padding - @width, 0) }

pub fn PlainBox.is_sharing(self) -> Bool { @frozen_in is none and @weight > 0 }

pub fn PlainLine.frozen(self) -> List<PlainBox> { @boxes.filter(it => it.frozen_in is not none) }

// The container, less its gaps.
pub fn PlainLine.space(self) -> Int { @rows[0].sum() + @slack }

// The spare space or the overflow that the line ends with.
pub fn PlainLine.misfit(self) -> Int { (@space() - @boxes.sum(it => it.width)).abs() }

// The space before each box, and then after the last. The leftover pixels are dealt out one at a
// time, from the left, among the spaces that may have them.
pub fn PlainLine.spaces(self, gap: Int, justify: Justify) -> List<Int> {
  last = @boxes.size
  var spaces: List<Int> = [0] + List.filled(last - 1, gap) + [0]
  takers: List<Int> = match justify {
    :center => [0, last]
    :between if last > 1 => List.filled_by(last - 1, i => i + 1)
    else => [last]
  }

  if @slack > 0 {
    for pixel in 0..@misfit() { spaces[takers[pixel % takers.size]] += 1 }
  }

  spaces
}

pub fn PlainLine.lefts(self, gap: Int, justify: Justify) -> List<Int> {
  spaces = @spaces(gap, justify)
  List.filled_by(@boxes.size, i => spaces[..i + 1].sum() + @boxes[..i].sum(it => it.width))
}

pub fn plain_lines(scene: Scene) -> List<PlainLine> {
  var lines = List<PlainLine>(), first = 0
  while first < scene.boxes.size {
    var boxes: List<Box> = scene.boxes[first..]
    while scene.wraps and boxes.size > 1 and slack_of(boxes, scene) < 0 { _ = boxes.pop() }
    lines.push(plain_line(boxes, slack_of(boxes, scene)))
    first += boxes.size
  }

  lines
}

// The number in the box's "Preferred" field.
pub fn asked_of(box: Box) -> Int { box.preferred else (box.content + 2 * box.side_padding) }

pub fn preferred_of(box: Box) -> Int { max(asked_of(box), 2 * box.side_padding) }

pub fn minimum_of(box: Box) -> Int {
  typed = box.minimum else return min(box.word + 2 * box.side_padding, box.maximum)
  max(typed, 2 * box.side_padding)
}

// What to blame when a box can't be narrower.
pub fn floor_name(box: Box) -> Text {
  if box.minimum is none and minimum_of(Box { ..box, minimum: 0 }) < minimum_of(box) {
    return "longest word"
  }

  if (box.minimum else 0) >= 2 * box.side_padding { "minimum" } else { "padding" }
}

fn start_of(box: Box) -> Int { max(minimum_of(box), min(preferred_of(box), box.maximum)) }

fn slack_of(boxes: [Box], scene: Scene) -> Int {
  scene.container + scene.gap - boxes.sum(box => start_of(box) + scene.gap)
}

fn weight_of(box: Box, slack: Int) -> Int {
  if slack == 0 { return 0 }
  if slack > 0 {
    return if preferred_of(box) > box.maximum { 0 } else { box.appetite }
  }

  if preferred_of(box) < minimum_of(box) { return 0 }
  box.give * (preferred_of(box) - 2 * box.side_padding)
}

fn plain_line(given: [Box], slack: Int) -> PlainLine {
  boxes = given.map(box => PlainBox { box, weight: weight_of(box, slack), width: start_of(box) })
  var line = PlainLine { slack, boxes, rows: [given.map(start_of)] }
  while line.boxes.any(it => it.is_sharing()) {
    frozen = line.frozen().size
    line.offer_shares()
    is_last = line.frozen().size == frozen
    if is_last { line.hand_out_odd_pixels() }
    widths = line.boxes.map(it => it.width)
    if not is_last or line.rows.last() != widths { line.rows.push(widths) }
    if is_last { break }
  }

  line
}

fn PlainLine.direction(self) -> Int { @slack.clamp(-1, 1) }

fn PlainLine.offer_shares(edit self) {
  (round, direction) = (@rows.size, @direction())
  taken = @boxes.sum(it => if it.is_sharing() { preferred_of(it.box) } else { it.width })
  pot = (@space() - taken) * direction
  total_weight = @boxes.filter(it => it.is_sharing()).sum(it => it.weight)

  // These and `exact` are multiplied by the total weight, so that a tie is exactly that.
  var under = 0, over = 0
  for edit it in @boxes {
    if not it.is_sharing() { continue }
    (it.pot, it.total_weight) = (pot, total_weight)
    exact = preferred_of(it.box) * total_weight + direction * pot * it.weight
    (below, above) =
      (minimum_of(it.box) * total_weight - exact, exact - it.box.maximum * total_weight)
    under += max(below, 0)
    over += max(above, 0)
    it.stops.push(if below > 0 { floor_name(it.box) } else if above > 0 { "maximum" } else { "" })
    whole = preferred_of(it.box) + direction * (pot * it.weight / total_weight)
    it.width = whole.clamp(minimum_of(it.box), it.box.maximum)
  }

  for edit it in @boxes {
    stop = it.stops.get(round - 1) else continue
    if stop != "" and (if stop == "maximum" { over >= under } else { under >= over }) {
      it.frozen_in = round
    }
  }
}

fn PlainLine.hand_out_odd_pixels(edit self) {
  odd = @misfit()
  queue = List
    .filled_by(@boxes.size, i => i)
    .filter(i => @boxes[i].is_sharing())
    .sorted_by(i => -(@boxes[i].pot * @boxes[i].weight % @boxes[i].total_weight))
  for i in queue[..odd] { @boxes[i].width += @direction() }
}
