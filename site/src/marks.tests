import ./box { Box }
import ./explanation { headline }
import ./reason { reason_for }
import ./samples { Sample }
import ./scenes

fn told(scene: Scene) -> List<Text> {
  marks_of(scene).flat_map(
    mark => mark.below.map(it => "< {mark.width}: {it}")
      + mark.above.map(it => "> {mark.width}: {it}")
  )
}

test "a row's marks are where its boxes freeze" {
  expect told(scenes.article) == [
    "< 310: Story freezes at its minimum",
    "< 310: the row overflows",
    "< 358: Photo freezes at its minimum",
    "< 437: Menu freezes at its minimum",
    "< 520: Menu, Story and Photo start to shrink",
    "> 520: Menu, Story and Photo start to grow",
    "> 640: Menu freezes at its maximum",
    "> 840: Photo freezes at its maximum",
  ]
}

test "a wrapping row's marks include its line breaks" {
  expect told(scenes.header).filter(it => it.contains("wraps")) == [
    "< 340: Menu wraps to the next line",
    "< 390: Cart wraps to the next line",
    "< 610: Search wraps to the next line",
    "< 740: Cart wraps to the next line",
  ]
  expect told(scenes.header).has("< 160: line 3 overflows")
}

test "one pixel can change two lines in opposite directions, and each gets its mark" {
  boxes = [Box { kind: :menu, preferred: 101, give: 0 }, Box { kind: :logo, preferred: 100 }]
  expect told(Scene { boxes, container: 100, wraps: true })[..2]
    == ["> 100: Logo starts to grow", "< 101: line 1 overflows"]
}

// All that a reader can see of a scene, apart from its numbers.
fn behavior(scene: Scene) -> List<(List<Text>, Bool)> {
  scene.lines().map(
    line => (
      List.filled_by(line.end.slots.size, i => "{headline(reason_for(line, i))}"),
      line.end.leftover() > 0,
    )
  )
}

test "behavior changes at every mark, and nowhere else" (sample: Sample) {
  scene = sample.scene()
  var marked = Set<Int>(), changed = Set<Int>()
  for mark in marks_of(scene) {
    if not mark.below.is_empty() { marked.add(mark.width - 1) }
    if not mark.above.is_empty() { marked.add(mark.width) }
  }

  for width in narrowest..widest {
    if behavior(scene.at(width)) != behavior(scene.at(width + 1)) { changed.add(width) }
  }

  expect marked == changed
}
