import ./model { plain_lines }
import ./row { width_of }
import ./samples { Sample }

const three = Scene {
  boxes: [
    Box { kind: :photo, preferred: 200, minimum: 150 },
    Box { kind: :story, preferred: 300, appetite: 3 },
    Box { kind: :cart, preferred: 100 },
  ],
  container: 620,
  wraps: true,
}

fn widths(container: Container) -> List<List<Int>> {
  three.at(container).lines().map(line => line.end.slots.map(width_of))
}

test widths {
  620 => [[200, 300, 100]]
  619 => [[227, 382], [619]]
  510 => [[200, 300], [510]]
  // Cart would fit beside Photo, but may not pass Story.
  400 => [[400], [400], [400]]
  450 => [[450], [330, 110]]
  // A box that's alone on its line still shrinks, as far as its minimum.
  120 => [[150], [120], [120]]
}

test "the largest boxes fit the narrowest container, as far as their gaps allow" {
  boxes = Kind.all.map(kind => Box { kind, preferred: 900, give: 5 })
  end = Scene { boxes, container: 100, gap: 40 }.lines()[0].end
  expect end.slots.map(width_of) == [0, 0, 0, 0, 0, 0] and end.overflow() == 100
}

test "every line and every round agrees with a plain model" (sample: Sample) {
  scene = sample.scene()
  drawn =
    scene.lines().map(line => ([line.start] + line.rounds).map(row => row.slots.map(width_of)))
  expect drawn == plain_lines(scene).map(line => line.rows)
}
