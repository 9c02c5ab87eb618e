import ./link
import ./marks { marks_of }
import ./model { plain_lines }
import ./row { Container }
import ./samples { Sample }
import ./scene { Scene }
import ./scenes

fn lefts(placed: Placed) -> List<Int> {
  List.filled_by(placed.row.slots.size, i => placed.left_of(i))
}

fn places(scene: Scene, justify: Justify) -> List<List<Int>> {
  scene.lines().map(line => lefts(Scene { ..scene, justify }.finished(line)))
}

fn default_places(container: Container, justify: Justify) -> List<Int> {
  places(scenes.browser_defaults.at(container), justify)[0]
}

test default_places {
  800, :end     => [0, 150, 540]
  800, :between => [0, 180, 600]
  800, :center  => [30, 180, 570]
  // An odd pixel goes to the left.
  741, :between => [0, 151, 541]
  741, :center  => [1, 151, 541]
  801, :between => [0, 181, 601]
  801, :center  => [31, 181, 571]
}

test "a line with nothing left over stays as it is, even if it overflows" (justify: Justify) {
  expect default_places(620, justify) == [0, 120, 420]
  expect default_places(100, justify) == [0, 90, 220]
  expect places(scenes.article, justify) == [[0, 170, 500]]
}

test "each line is placed by itself, and Between leaves a lone box at the left" {
  wrapped = Scene { ..scenes.browser_defaults, container: 700, wraps: true }
  expect places(wrapped, :between) == [[0, 320], [0]]
  expect places(wrapped, :center) == [[85, 235], [250]]
}

test "what frozen boxes leave over is placed too, even with a gap of 0" {
  full = try link.parse("900_0_nowrap_logo-100-0-130-1-1_search-140-0-380-1-1_cart-110-0-250-1-1")
  expect places(full, :between) == [[0, 200, 650]]
  expect places(full, :center) == [[70, 200, 580]]
}

test "every place agrees with a plain model" (sample: Sample, justify: Justify) {
  scene = sample.scene()
  expect places(scene, justify) == plain_lines(scene).map(line => line.lefts(scene.gap, justify))
}

test "the setting changes no line, round or mark" (sample: Sample) {
  scene = sample.scene()
  moved = Scene { ..scene, justify: each(:center, :between) }
  expect moved.lines() == scene.lines() and marks_of(moved) == marks_of(scene)
}

test "every starter has its leftover space at the end" {
  expect scenes.starters.all(starter => starter.scene.justify == :end)
}
