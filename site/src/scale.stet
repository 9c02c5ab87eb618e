// Fits a scene into its figure. Everything is placed in percent, so no drawing has to be measured.
import ./box { narrowest, widest }
import ./line { Line }
import ./placing { Placed }
import ./scene { Scene }

// This leaves room for the handle when the container is at its widest.
const margin = 40

// `span` is how many of the scene's pixels go across the figure.
pub data Scale { span: Int }

// The container's width has no say in this, so the drawing holds still during a drag.
pub fn Scale.new(scene: Scene) -> Scale {
  // If every box starts at its preferred width and has no word, the widest container has the
  // longest row.
  is_plain = scene.boxes.all(box => box.starting_limit() is none and box.word == 0)
  var longest = widest
  for width in (if is_plain { widest } else { narrowest })..=widest {
    for line in scene.at(width).lines() {
      longest = max(longest, reach(line, scene.finished(line)))
    }
  }

  Scale { span: longest + margin }
}

// A round may hand out too much, a box may prefer more than it's allowed, and a word may spill. All
// of that is drawn.
fn reach(line: Line, finished: Placed) -> Int {
  var furthest = line.start.used()
  for row in line.rounds { furthest = max(furthest, row.used()) }
  for i, slot in line.start.slots {
    furthest = max(furthest, line.start.left_of(i) + slot.box.get(:preferred))
    furthest = max(furthest, finished.left_of(i) + slot.box.side_padding + slot.box.word)
  }

  furthest
}

pub fn Scale.percent(self, pixels: Int) -> F64 { F64(pixels) * 100.0 / F64(@span) }
