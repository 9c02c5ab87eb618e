// All that a reader can change in one figure.
import ./box { Box, Kind, Setting }
import ./line { Line }
import ./row { Container, Gap }
import ./wrapping { wrap }

pub type Boxes = List<Box> where 1 <= it.size <= Kind.all.size

pub data Scene { boxes: Boxes, container: Container, gap: Gap = 10, wraps: Bool = false }

pub fn Scene.at(self, container: Container) -> Scene { Scene { ..self, container } }

pub fn Scene.lines(self) -> List<Line> {
  claim terminates
  claim result.flat_map(line => line.boxes()) == @boxes
  claim every line in result { line.end.container == @container and line.end.gap == @gap }
  claim @wraps or result.size == 1

  if not @wraps { return [Line(@boxes, @gap, @container)] }
  groups = wrap(@boxes, @gap, @container)
  var lines = List<Line>()
  for at, group in groups {
    invariant lines.flat_map(line => line.boxes()) == groups[..at].flat_map(each => each)

    lines.push(Line(group, @gap, @container))
  }

  lines
}

pub data Adjustment { kind: Kind, setting: Setting, value: Int }

pub fn Scene.adjusted(self, change: Adjustment) -> Scene {
  boxes = @boxes.map(box => if box.kind == change.kind {
    box.adjusted(change.setting, change.value)
  } else {
    box
  })

  Scene { ..self, boxes }
}

pub fn Scene.has(self, kind: Kind) -> Bool { @boxes.any(box => box.kind == kind) }

// This does nothing if the row already has a box of that kind.
pub fn Scene.with_box(self, box: Box, index: Size) -> Scene {
  if @has(box.kind) or @boxes.size == Kind.all.size { return self }
  var boxes: List<Box> = @boxes
  boxes.insert(min(index, boxes.size), box)
  Scene { ..self, boxes }
}

// The last box stays.
pub fn Scene.without_box(self, kind: Kind) -> Scene {
  Scene { ..self, boxes: Boxes.of(@boxes.filter(box => box.kind != kind)) else @boxes }
}
