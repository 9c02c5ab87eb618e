import ./box { Box }
import ./model { plain_lines }
import ./row { Container }
import ./samples { Sample }
import ./scenes

fn opening(container: Container) -> Line { scenes.article.at(container).lines()[0] }

fn moves(line: Line, round: Int) -> List<(Int, Int, Int)> {
  slices_between(line.before(round), line.rounds[round]).map(it => (it.size, it.from, it.to))
}

test "spare space leaves the end of the row, and lands at the ends of the boxes" {
  expect moves(opening(760), 0) == [(40, 520, 120), (80, 560, 390), (80, 640, 640)]
  expect moves(opening(760), 1) == [(20, 720, 470), (20, 740, 740)]
}

test "missing space is cut from the ends of the boxes, and leaves past the end of the row" {
  expect moves(opening(470), 0) == [(12, 108, 470), (22, 328, 482), (16, 504, 504)]
}

test "a round names just the boxes that froze in it" {
  expect round_caption(opening(880), 0) == "360 px to share, and Menu hits its maximum"
  expect round_caption(opening(880), 1) == "80 px still to share, and Photo hits its maximum"
  expect round_caption(opening(880), 2) == "20 px still to share"
  expect round_caption(opening(320), 0) == "200 px to cut, and Menu and Photo hit their minimums"
}

test "the slices and what's left over add up to the spare or missing space" (sample: Sample) {
  scene = sample.scene()
  for line in scene.lines() {
    var total = line.end.spare() + line.end.overflow()
    for round in 0..line.rounds.size { total += moves(line, round).sum(move => move.0) }
    expect total == line.slack.abs()
  }
}

test "a caption has what's left to share, and names the boxes that freeze" (sample: Sample) {
  scene = sample.scene()
  for at, line in scene.lines() {
    plain = plain_lines(scene)[at]
    for round in 0..line.rounds.size {
      caption = round_caption(line, round)
      left = plain.slack - (plain.rows[round].sum() - plain.rows[0].sum())
      expect caption.starts_with("{left.abs()} px")
      for it in plain.boxes {
        expect caption.contains(it.box.name()) == (it.frozen_in == round + 1)
      }
    }
  }
}

test "a line says how it starts, and why it has no rounds" {
  expect [519, 520, 521].map(width => start_caption(opening(width)))
    == ["1 px missing", "an exact fit", "1 px spare"]
  rigid = [Box { kind: :logo, preferred: 200, appetite: 0, give: 0 }]
  expect idle_caption(Line(rigid, 0, 199)) == "no box on this line can shrink"
  expect idle_caption(Line(rigid, 0, 200)) == "this line has nothing to share"
  expect idle_caption(Line(rigid, 0, 201)) == "no box on this line has an appetite"
}
