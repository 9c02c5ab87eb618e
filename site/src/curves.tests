import ./marks { marks_of }
import ./samples { Sample }

// Both ends of a segment are rounded, and so is the true width, so they can differ by under 2 px.
test "a curve passes by its box's true width at every container width" (sample: Sample) {
  scene = sample.scene()
  for i, curve in curves_of(scene, marks_of(scene)) {
    expect curve.points[0].0 == narrowest and (try curve.points.last()).0 == widest
    for at in 1..curve.points.size {
      ((left, from), (right, to)) = (curve.points[at - 1], curve.points[at])
      for width in left..=right {
        drawn = F64(from) + F64((to - from) * (width - left)) / F64(right - left)
        expect (drawn - F64(all_slots(scene.at(width).lines())[i].width())).abs() < 2.0
      }
    }
  }
}
