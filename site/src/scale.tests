import ./box { Box }
import ./model { asked_of, plain_lines }
import ./placing { Justify }
import ./samples { Sample }

test "every round, preferred width and word fits in the figure" (sample: Sample, justify: Justify) {
  scene = Scene { ..sample.scene(), justify }
  span = Scale(scene).span
  for line in plain_lines(scene) {
    for row in line.rows { expect row.sum() + (row.size - 1) * scene.gap < span }
    for i, it in line.boxes {
      expect line.rows[0][..i].sum() + i * scene.gap + asked_of(it.box) < span
      left = line.lefts(scene.gap, justify)[i]
      expect left + it.box.side_padding + it.box.word < span
    }
  }
}

fn span_with(minimum: Int) -> Int {
  boxes = [Box { kind: :menu, preferred: 0, minimum }, Box { kind: :story, preferred: 0 }]
  Scale(Scene { boxes, container: 500, gap: 0 }).span
}

// A figure is only drawn smaller if it needs the room.
test span_with {
  0   => 940
  450 => 940
  800 => 1290
}

fn span_with_spill(justify: Justify) -> Int {
  cart = Box { kind: :cart, preferred: 100, appetite: 0, content: 600, word: 600 }
  boxes = [Box { kind: :logo, preferred: 100, appetite: 0 }, cart]
  Scale(Scene { boxes, container: 500, justify }).span
}

// A spill goes where its box does.
test span_with_spill {
  :end     => 940
  :center  => 1095
  :between => 1440
}
