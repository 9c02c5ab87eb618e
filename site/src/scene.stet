// All that a reader can change in one figure.
import ./box { Box, Kind, Setting }
import ./line { Line, wanted_width }
import ./placing { Justify, Placed }
import ./row { Container, Gap }
import ./wrapping { wrap }

// A card finds its box by kind, so a twin would be given the other one's explanation.
pub type Boxes = List<Box> where 1 <= it.size <= Kind.all.size and not has_twins(it)

fn has_twins(boxes: [Box]) -> Bool {
  claim result == any j in 0..boxes.size {
    any i in 0..j { boxes[i].kind == boxes[j].kind }
  }

  for at, box in boxes {
    if boxes[..at].any(other => other.kind == box.kind) { return true }
  }

  false
}

pub data Scene {
  boxes: Boxes,
  container: Container,
  gap: Gap = 10,
  wraps: Bool = false,
  justify: Justify = :end,
}

pub fn Scene.at(self, container: Container) -> Scene { Scene { ..self, container } }

pub fn Scene.lines(self) -> List<Line> {
  claim terminates
  claim never panics
  claim result.flat_map(line => line.boxes()) == @boxes
  claim every line in result { line.end.container == @container and line.end.gap == @gap }
  claim @wraps or result.size == 1
  claim every line in result { line.end.slots.size > 0 }

  // With wrapping, the starting widths on a line of several boxes always fit.
  claim every line in result {
    if @wraps and line.end.slots.size > 1 { wanted_width(line.boxes(), @gap) <= @container }
  }

  // A box only starts a line if it doesn't fit on the one before.
  claim every i in 1..result.size {
    wanted_width(result[i - 1].boxes(), @gap) + @gap + result[i].boxes()[0].starting_width()
      > @container
  }

  // No box is squeezed, or pushed over the edge, by a neighbor that could have wrapped.
  claim every line in result {
    if @wraps and line.end.slots.size > 1 {
      line.end.overflow() == 0
        and every slot in line.end.slots { slot.width() >= slot.box.starting_width() }
    }
  }

  if not @wraps { return [Line(@boxes, @gap, @container)] }
  groups = wrap(@boxes, @gap, @container)
  var lines = List<Line>()
  for at, group in groups {
    invariant lines.flat_map(line => line.boxes()) == groups[..at].flat_map(each => each)

    lines.push(Line(group, @gap, @container))
  }

  lines
}

// The row that one of the scene's lines ends with, once its leftover space has been placed.
pub fn Scene.finished(self, line: Line) -> Placed { Placed { row: line.end, justify: @justify } }

// A line has its boxes' widths and rounds, and all that their explanations are made from.
pub proof fn lines_ignore_justify(scene: Scene, justify: Justify) {
  claim Scene { ..scene, justify }.lines() == scene.lines()
}

// A value of `none` is auto.
pub data Adjustment { kind: Kind, setting: Setting, value: Int? }

pub fn Scene.adjusted(self, change: Adjustment) -> Scene {
  claim never panics
  claim result == Scene { ..self, boxes: result.boxes } and result.boxes.size == @boxes.size
  claim every i, box in @boxes {
    result.boxes[i] == match change.value {
      _ if box.kind != change.kind => box
      some(value) => box.adjusted(change.setting, value)
      none => box.made_auto(change.setting)
    }
  }

  boxes = @boxes.map(box => {
    if box.kind != change.kind { return box }
    value = change.value else return box.made_auto(change.setting)
    box.adjusted(change.setting, value)
  })

  Scene { ..self, boxes }
}

pub fn Scene.has(self, kind: Kind) -> Bool { @boxes.any(box => box.kind == kind) }

// This does nothing if the row already has a box of that kind.
pub fn Scene.with_box(self, box: Box, index: Size) -> Scene {
  spec at = min(index, @boxes.size)
  spec is_twin = any other in @boxes { other.kind == box.kind }
  claim never panics
  claim result == Scene { ..self, boxes: result.boxes }
  claim if is_twin or @boxes.size == Kind.all.size {
    result.boxes == @boxes
  } else {
    result.boxes == @boxes[..at] + [box] + @boxes[at..]
  }

  if @has(box.kind) or @boxes.size == Kind.all.size { return self }
  var boxes: List<Box> = @boxes
  boxes.insert(min(index, boxes.size), box)
  Scene { ..self, boxes }
}

// The last box stays.
pub fn Scene.without_box(self, kind: Kind) -> Scene {
  claim never panics
  claim result == Scene { ..self, boxes: result.boxes }
  claim if @boxes.size == 1 {
    result.boxes == @boxes
  } else {
    result.boxes == @boxes.filter(box => box.kind != kind)
  }

  Scene { ..self, boxes: Boxes.of(@boxes.filter(box => box.kind != kind)) else @boxes }
}
