import ./line { Line }
import ./samples { Sample }
import ./scenes

// Each slice's size, and its left edge before the round and after it.
pub fn moves(line: Line, round: Int) -> List<(Int, Int, Int)> {
  slices_between(line.before(round), Placed.packed(line.rounds[round]))
    .map(it => (it.size, it.from, it.to))
}

test "spare space leaves the end of the row, and lands at the ends of the boxes" {
  line = scenes.article.at(760).lines()[0]
  expect moves(line, 0) == [(40, 520, 120), (80, 560, 390), (80, 640, 640)]
  expect moves(line, 1) == [(20, 720, 470), (20, 740, 740)]
}

test "missing space is cut from the ends of the boxes, and leaves past the end of the row" {
  line = scenes.article.at(470).lines()[0]
  expect moves(line, 0) == [(12, 108, 470), (22, 328, 482), (16, 504, 504)]
}

test "the slices and what's left over add up to the spare or missing space" (sample: Sample) {
  scene = sample.scene()
  for line in scene.lines() {
    var total = line.end.spare() - line.end.overflow()
    for round, row in line.rounds {
      moving = slices_between(line.before(round), Placed.packed(row))
      total += moving.sum(it => if it.is_cut { -it.size } else { it.size })
    }

    expect total == line.slack
  }
}
