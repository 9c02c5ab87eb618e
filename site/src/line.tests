const boxes = [
  Box { kind: :menu, minimum: 80, preferred: 100, maximum: 150 },
  Box { kind: :story, minimum: 120, preferred: 300, maximum: 500 },
]

fn widths_spare_and_overflow(container: Container) -> (List<Int>, Int, Int) {
  end = Line(boxes, 10, container).end
  (end.slots.map(width_of), end.spare(), end.overflow())
}

test widths_spare_and_overflow {
  209 => ([80, 120], 0, 1)
  210 => ([80, 120], 0, 0)
  300 => ([80, 210], 0, 0)
  370 => ([90, 270], 0, 0)
  410 => ([100, 300], 0, 0)
  451 => ([121, 320], 0, 0)
  600 => ([150, 440], 0, 0)
  660 => ([150, 500], 0, 0)
  900 => ([150, 500], 240, 0)
}

test "a gap comes between each two boxes, and not at the ends" {
  end = Line(boxes, 10, 600).end
  expect (end.left_of(0), end.left_of(1), end.used()) == (0, 160, 600)
  expect Line(boxes[..1], 40, 100).slack == 0
  expect Line([], 40, 100).end.spare() == 100
}
