import ./box { Box, Kind, Pixels }
import ./explanation { headline }
import ./model { PlainBox, plain_lines }
import ./reason { reason_for }
import ./samples { Sample }
import ./scenes

fn told(scene: Scene) -> List<Text> {
  marks_of(scene).flat_map(
    mark => mark.below.map(it => "< {mark.width}: {it}")
      + mark.above.map(it => "> {mark.width}: {it}")
  )
}

test "a row's marks are where its boxes freeze" {
  expect told(scenes.article) == [
    "< 310: Story freezes at its minimum",
    "< 310: the row overflows",
    "< 358: Photo freezes at its minimum",
    "< 437: Menu freezes at its minimum",
    "< 520: Menu, Story and Photo start to shrink",
    "> 520: Menu, Story and Photo start to grow",
    "> 640: Menu freezes at its maximum",
    "> 840: Photo freezes at its maximum",
  ]
}

test "a wrapping row's marks include its line breaks" {
  expect told(scenes.header).filter(it => it.contains("wraps")) == [
    "< 340: Menu wraps to the next line",
    "< 390: Cart wraps to the next line",
    "< 610: Search wraps to the next line",
    "< 740: Cart wraps to the next line",
  ]
  expect told(scenes.header).has("< 160: line 3 overflows")
}

test "one pixel can change two lines in opposite directions, and each gets its mark" {
  boxes = [Box { kind: :menu, preferred: 101, give: 0 }, Box { kind: :logo, preferred: 100 }]
  expect told(Scene { boxes, container: 100, wraps: true })[..2]
    == ["> 100: Logo starts to grow", "< 101: line 1 overflows"]
}

test "a line break doesn't hide what happens on another line at the same width" {
  boxes = [
    Box { kind: :story, minimum: 300, preferred: 300 },
    Box { kind: :menu, preferred: 140 },
    Box { kind: :cart, preferred: 150 },
  ]
  expect told(Scene { boxes, container: 300, wraps: true }).filter(it => it.starts_with("< 300"))
    == [
      "< 300: Story freezes at its minimum",
      "< 300: line 1 overflows",
      "< 300: Cart wraps to the next line",
    ]
}

test "a growing box freezes at its minimum below a mark, and a shrinking one at its maximum above" {
  columns = [
    Box { kind: :menu, preferred: 0, minimum: 200 },
    Box { kind: :story, preferred: 0 },
    Box { kind: :photo, preferred: 0 },
  ]
  expect told(Scene { boxes: columns, container: 740 }) == [
    "< 220: the row overflows",
    "> 220: Story and Photo start to grow",
    "> 220: Menu freezes at its minimum",
    "< 620: Menu freezes at its minimum",
  ]
  boxes = [Box { kind: :menu, preferred: 600, maximum: 250 }, Box { kind: :story, preferred: 400 }]
  expect told(Scene { boxes, container: 800 }).has("> 426: Menu freezes at its maximum")
}

test "one pixel can take a box from its minimum to its maximum" {
  boxes = [
    Box { kind: :menu, preferred: 0, minimum: 101, maximum: 101, appetite: 2 },
    Box { kind: :story, preferred: 0 },
  ]
  expect told(Scene { boxes, container: 100, gap: 0 })[3..]
    == ["> 151: Menu freezes at its maximum", "< 152: Menu freezes at its minimum"]
}

fn long_word(minimum: Pixels?) -> Scene {
  story = Box { kind: :story, preferred: 0, minimum, content: 600, word: 240 }
  boxes = [Box { kind: :menu, preferred: 0 }, story, Box { kind: :photo, preferred: 0 }]
  Scene { boxes, container: 500 }
}

test "a word freezes its box if the minimum is auto, and spills if it's 0" {
  expect told(long_word(none)).has("< 740: Story freezes at its longest word")
  expect not told(long_word(none)).any(it => it.contains("spill"))
  expect told(long_word(0)) == ["< 739: Story’s word spills"]
}

test "a word that begins to spill at a line break has its mark too" {
  boxes = [
    Box { kind: :menu, preferred: 200, content: 300, word: 300 },
    Box { kind: :story, preferred: 200, content: 300, word: 300 },
  ]
  expect told(Scene { boxes, container: 500, wraps: true }).filter(it => it.contains("spill")) == [
    "< 300: Menu’s and Story’s words spill",
    "> 409: Menu’s and Story’s words spill",
    "< 609: Menu’s word spills",
    "< 610: Story’s word spills",
  ]
}

// All that a reader can see of a scene, apart from its numbers.
fn behavior(scene: Scene) -> List<(List<Text>, Bool)> {
  scene.lines().map(
    line => (
      List.filled_by(
        line.end.slots.size,
        i => "{headline(reason_for(line, i))} {line.end.slots[i].spill() > 0}",
      ),
      line.end.misfit() > 0,
    )
  )
}

test "behavior changes at every mark, and nowhere else" (sample: Sample) {
  scene = sample.scene()
  var marked = Set<Int>(), changed = Set<Int>()
  for mark in marks_of(scene) {
    if not mark.below.is_empty() { marked.add(mark.width - 1) }
    if not mark.above.is_empty() { marked.add(mark.width) }
  }

  for width in narrowest..widest {
    if behavior(scene.at(width)) != behavior(scene.at(width + 1)) { changed.add(width) }
  }

  expect marked == changed
}

test "a mark says all that the model does a pixel further on, and no more" (sample: Sample) {
  scene = sample.scene()
  marks = Map.of(marks_of(scene), mark => (Int(mark.width), mark))
  for width in narrowest..widest {
    if not marks.has(width) and not marks.has(width + 1) { continue }
    check_sentences(marks.get(width)?.above else [], scene.at(width), 1)
    check_sentences(marks.get(width + 1)?.below else [], scene.at(width + 1), -1)
  }
}

fn check_sentences(said: [Text], scene: Scene, step: Int) {
  (here, next) = (plain_lines(scene), plain_lines(scene.at(scene.container + step)))
  (starts, misfit) = if step < 0 {
    ("to shrink", "overflows")
  } else {
    ("to grow", "has space left over")
  }

  var wrapping = List<Kind>(), starting = List<Kind>(), freezing = List<PlainBox>()
  var misfits = List<Text>()
  for at, line in next {
    was = here.first_where(it => it.boxes[0].box == line.boxes[0].box) else continue
    if line.boxes.size < was.boxes.size {
      wrapping += was.boxes[line.boxes.size..].map(it => it.box.kind)
    }

    if line.boxes.size != was.boxes.size { continue }
    for i, it in line.boxes {
      if it.frozen_in is not none and it.stops.last() != was.boxes[i].stops.last() {
        freezing.push(it)
      }

      if it.frozen_in is none and it.weight > 0 and was.slack == 0 { starting.push(it.box.kind) }
    }

    name = if next.size == 1 { "the row" } else { "line {at + 1}" }
    if was.misfit() == 0 and line.misfit() > 0 { misfits.push("{name} {misfit}") }
  }

  expect named(said, "to the next line") == wrapping
  expect named(said, starts) == starting
  whole = here.flat_map(line => line.boxes).filter(it => it.spill() == 0).map(it => it.box.kind)
  spilled = next.flat_map(line => line.boxes).filter(it => it.spill() > 0).map(it => it.box.kind)
  expect named(said, " spill") == spilled.filter(kind => whole.has(kind))
  for limit in ["minimum", "longest word", "padding", "maximum"] {
    expect named(said, limit)
      == freezing.filter(it => it.stops.last() == limit).map(it => it.box.kind)
  }

  expect said.filter(it => it.ends_with(misfit)) == misfits
}

// The boxes that are named in the sentences that have this phrase.
fn named(said: [Text], phrase: Str) -> List<Kind> {
  text = said.filter(it => it.contains(phrase)).join(" ").replace(",", "").replace("’s", "")
  text.words().list().filter_map(word => Kind.all.first_where(kind => kind.label == word))
}
