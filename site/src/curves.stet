// Each box's width, plotted against the container's.
import ./box { Kind, narrowest, widest }
import ./line { Line }
import ./marks { Mark }
import ./scene { Scene }
import ./slot { Slot }

pub data Curve { key kind: Kind, points: List<(Int, Int)> }

// Between marks a width changes at a steady rate, so a curve needs points only around those. A line
// break makes it jump, which is why the pixel before a mark has a point too.
pub fn curves_of(scene: Scene, marks: [Mark]) -> List<Curve> {
  var curves = scene.boxes.map(box => Curve { kind: box.kind, points: [] })
  for width in narrowest..=widest {
    is_corner = marks.any(mark => width <= mark.width <= width + 1)
    if not is_corner and narrowest < width < widest { continue }
    for i, slot in all_slots(scene.at(width).lines()) {
      curves[i].points.push((width, slot.width()))
    }
  }

  curves
}

pub fn all_slots(lines: [Line]) -> List<Slot> { lines.flat_map(line => line.end.slots) }

// The first round hundred that's above every curve.
pub fn ceiling(curves: [Curve]) -> Int {
  highest = curves.flat_map(curve => curve.points.map(point => point.1)).max()
    else panic("a scene has a box")
  (highest / 100 + 1) * 100
}
