import ./box { Box }
import ./slot { Mode }

fn widths_by_round(boxes: [Box], mode: Mode, amount: Total) -> List<List<Int>> {
  rounds = share(boxes.map(box => Slot(box, mode)), amount).rounds
  rounds.map(round => round.map(slot => Int(slot.width())))
}

const capped = [
  Box { kind: :logo, preferred: 100, maximum: 120 },
  Box { kind: :menu, preferred: 100, maximum: 230 },
  Box { kind: :search, preferred: 100, maximum: 400 },
]

test "each box that meets its maximum starts another round" {
  expect widths_by_round(capped, :growing, 0) == []
  expect widths_by_round(capped, :growing, 60) == [[120, 120, 120]]
  expect widths_by_round(capped, :growing, 90) == [[120, 130, 130], [120, 135, 135]]
  expect widths_by_round(capped, :growing, 300)
    == [[120, 200, 200], [120, 230, 240], [120, 230, 250]]
}

test "a share that's too large by a fraction of a pixel still freezes its box" {
  expect widths_by_round(capped, :growing, 61) == [[120, 120, 120], [120, 121, 120]]
}

test "the rounds end when every box has frozen" {
  expect widths_by_round(capped, :growing, 600) == [[120, 230, 300], [120, 230, 400]]
}

test "a box gives up space by its give times its preferred width" {
  boxes = [
    Box { kind: :logo, preferred: 100, give: 0 },
    Box { kind: :menu, preferred: 100, give: 2 },
    Box { kind: :story, preferred: 400, minimum: 350 },
  ]
  expect widths_by_round(boxes, :shrinking, 60) == [[100, 80, 360]]
  expect widths_by_round(boxes, :shrinking, 90) == [[100, 70, 350], [100, 60, 350]]
}

test "boxes with no appetite have no rounds" {
  expect widths_by_round([Box { kind: :logo, preferred: 50, appetite: 0 }], :growing, 9) == []
  expect widths_by_round([], :growing, 9) == []
}

test "a round only takes back a pixel after a head start, and records each freeze as it happens" (
  boxes: List<Box>,
  mode: Mode,
  slack: u16,
) {
  var before = boxes.map(box => Slot(box, mode))
  head_starts = before.sum(moved_pixels)
  amount = slack + head_starts
  for index, round in share(before, amount).rounds {
    for i, slot in round {
      expect slot.moved >= before[i].moved or head_starts > 0
      if slot.freeze != before[i].freeze {
        expect not before[i].is_frozen()
        expect slot.freeze == Freeze { round: index + 1, pot: pot_of(before, amount) }
      }
    }

    before = round
  }
}
