import ./box { Box, Kind }
import ./model { PlainLine, minimum_of, plain_lines, preferred_of }
import ./placing { Justify }
import ./row { Container }
import ./samples { Sample }
import ./scenes
import ./slices { moves }

fn opening(container: Container) -> Line { scenes.article.at(container).lines()[0] }

test "a round names just the boxes that froze in it" {
  expect round_caption(opening(880), 0) == "360 px to share, and Menu hits its maximum"
  expect round_caption(opening(880), 1) == "80 px still to share, and Photo hits its maximum"
  expect round_caption(opening(880), 2) == "20 px still to share"
  expect round_caption(opening(320), 0) == "200 px to cut, and Menu and Photo hit their minimums"
}

// Three equal columns, of which the first has a minimum and the second a maximum.
fn contest(minimum: Int, maximum: Int) -> Line {
  boxes = [
    Box { kind: :menu, preferred: 0, minimum },
    Box { kind: :story, preferred: 0, maximum },
    Box { kind: :photo, preferred: 0 },
  ]
  Line(boxes, 10, 620)
}

fn captions(line: Line) -> List<Text> {
  List.filled_by(line.rounds.size, round => round_caption(line, round))
}

test "a round that hands out too much says so, and the next takes it back" {
  expect captions(contest(300, 180)) == [
    "600 px to share, counting 300 already given, and Menu freezes at its minimum while Story is only held at its maximum. That hands out 80 px too much",
    "80 px to take back",
  ]
  expect moves(contest(300, 180), 1) == [(30, 460, 620), (50, 650, 650)]
}

test "a round that cuts too much says so, and the next gives it back" {
  boxes = [Box { kind: :menu, preferred: 600, maximum: 250 }, Box { kind: :story, preferred: 400 }]
  expect captions(Line(boxes, 10, 620)) == [
    "390 px to cut, counting 350 already cut, and Menu freezes at its maximum. That cuts 116 px too much",
    "116 px to give back",
  ]
  expect moves(Line(boxes, 10, 620), 1) == [(116, 504, 504)]
}

test "a round names each box's own limit" {
  boxes = [
    Box { kind: :menu, preferred: 200, minimum: 90 },
    Box { kind: :story, preferred: 200, minimum: none, content: 200, word: 90 },
    Box { kind: :photo, preferred: 200, side_padding: 45 },
  ]
  expect captions(Line(boxes, 40, 100)) == [
    "580 px to cut, and Menu hits its minimum, Story hits its longest word while Photo hits its padding",
  ]
}

test "in a tie, both sides are said to freeze" {
  expect captions(contest(220, 180)) == [
    "600 px to share, counting 220 already given, and Menu freezes at its minimum while Story freezes at its maximum",
  ]
}

test "a round may only pass an odd pixel from one box to another" {
  boxes = [
    Box { kind: :menu, preferred: 0, minimum: 34, appetite: 2 },
    Box { kind: :story, preferred: 0 },
    Box { kind: :photo, preferred: 0, appetite: 3 },
  ]
  expect captions(Line(boxes, 0, 100))[1] == "the rest share again"
  expect moves(Line(boxes, 0, 100), 1).map(move => move.0) == [1, 1]
}

test "a caption has what's left to share, each box that stops, and any excess" (sample: Sample) {
  scene = sample.scene()
  for at, line in scene.lines() {
    for round, caption in captions(line) { check_caption(caption, plain_lines(scene)[at], round) }
  }
}

fn check_caption(caption: Str, plain: PlainLine, round: Int) {
  left = plain.rows.map(row => (plain.space() - row.sum()) * plain.slack.clamp(-1, 1))
  ahead = plain.boxes
    .filter(it => it.weight > 0)
    .sum(
      it => max(
        max(minimum_of(it.box) - preferred_of(it.box), preferred_of(it.box) - it.box.maximum),
        0,
      )
    )
  opening = match left[round] {
    pixels if round == 0 => "{pixels + ahead} px to"
    pixels if pixels > 0 => "{pixels} px still to"
    0 => "the rest share again"
    pixels => "{-pixels} px to {if plain.slack > 0 { "take" } else { "give" }} back"
  }

  expect caption.starts_with(opening)
  expect caption.contains("counting {ahead} already") == (round == 0 and ahead > 0)
  expect caption.contains("too much") == (left[round + 1] < 0)
  expect caption.ends_with(" {-left[round + 1]} px too much") == (left[round + 1] < 0)
  for it in plain.boxes {
    stop = it.stops.get(round) else ""
    said = clause_about(it.box.name(), caption)
    expect (said is none) == (stop == "")
    if said is some(part) {
      expect part.contains(stop) and part.contains("only held") == (it.frozen_in != round + 1)
    }
  }
}

// What's said of a box runs from its name to the first limit that's named after it.
fn clause_about(name: Str, caption: Str) -> Text? {
  rest = try caption.cut_text(name).1
  ends = ["minimum", "longest word", "padding", "maximum"].filter_map(
    limit => rest.find_bytes(limit).map(at => at + limit.size)
  )
  rest.first_bytes(try ends.min())
}

test "a line says how it starts, and why it has no rounds" {
  expect [519, 520, 521].map(width => start_caption(opening(width)))
    == ["1 px missing", "an exact fit", "1 px spare"]
  rigid = [Box { kind: :logo, preferred: 200, appetite: 0, give: 0 }]
  expect idle_caption(Line(rigid, 0, 199)) == "no box on this line can shrink"
  expect idle_caption(Line(rigid, 0, 200)) == "this line has nothing to share"
  expect idle_caption(Line(rigid, 0, 201)) == "no box on this line has an appetite"
  full = [Box { kind: :logo, preferred: 300, maximum: 200 }]
  expect idle_caption(Line(full, 0, 201)) == "no box on this line can grow"
}

// For some boxes of 100 px that have no appetite, with gaps of 10.
fn leftover_words(count: Int, container: Container, justify: Justify) -> Text? {
  boxes = Kind.all[..count].map(kind => Box { kind, preferred: 100, appetite: 0 })
  leftover_caption(Placed { row: Line(boxes, 10, container).end, justify })
}

test leftover_words {
  3, 380, :end     => none
  3, 320, :center  => none
  3, 319, :between => none
  3, 380, :center  => "60 px were left over, and each side got 30 of them"
  3, 381, :center  => "61 px were left over, and the left side got 31 and the right 30"
  3, 321, :center  => "1 px was left over, and the left side got 1 and the right 0"
  3, 380, :between => "60 px were left over, and each gap got 30 of them"
  4, 492, :between => "62 px were left over, and the gaps got 21, 21 and 20"
  2, 380, :between => "170 px were left over, and went into the gap"
  1, 600, :between => "500 px were left over, and stayed after Logo, which is alone on its line"
}
