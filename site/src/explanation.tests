import ./captions { idle_caption }
import ./model { PlainBox, PlainLine, asked_of, floor_name, plain_lines, preferred_of }
import ./row { Container }
import ./samples { Sample, filled_scene, outside_scene, random_scene }

const boxes = [
  Box { kind: :menu, minimum: 90, preferred: 100, maximum: 120 },
  Box { kind: :photo, minimum: 100, preferred: 200, maximum: 300, appetite: 2 },
  Box { kind: :story, preferred: 100 },
]

fn told(container: Container, row: [Box] = boxes) -> List<Text> {
  line = Line(row, 0, container)
  List.filled_by(row.size, i => "{headline(reason_for(line, i))}. {explain(line, i)}")
}

test "a share says which way it was rounded" {
  expect told(410) == [
    "Took its share. Its appetite is 1 out of 4, so it takes 2.5 of the 10 spare px, rounded up to 3.",
    "Took its share. Its appetite is 2 out of 4, so it takes 5 of the 10 spare px.",
    "Took its share. Its appetite is 1 out of 4, so it takes 2.5 of the 10 spare px, rounded down to 2.",
  ]
}

test "a limit isn't blamed until the share goes past it" {
  expect told(480)[0]
    == "Took its share. Its appetite is 1 out of 4, so it takes 20 of the 80 spare px."
  expect told(481)[0]
    == "Frozen at its maximum. In round 1 its share of the spare space came to 20.25 px, but its maximum of 120 px let it take only 20."
}

test "a later share is a part of what the frozen boxes left" {
  expect told(590)[1..] == [
    "Frozen at its maximum. By round 2 its share of the spare space came to 113.33… px, but its maximum of 300 px let it take only 100.",
    "Took its share. Menu and Photo took 120 of the 190 spare px and froze. No other box on its line can grow, so it takes all of the other 70.",
  ]
  expect told(300)[..2] == [
    "Frozen at its minimum. In round 1 its share of the missing space came to 25 px, but its minimum of 90 px let it give up only 10.",
    "Gave up its share. Menu gave up 10 of the 100 missing px and froze. Its give × preferred width is 200 out of 300, so it gives up 60 of the other 90.",
  ]
}

test "a box that doesn't move says why not" {
  still = [
    Box { kind: :logo, preferred: 150, appetite: 0, give: 0 },
    Box { kind: :menu, preferred: 0 },
    Box { kind: :cart, minimum: 50, preferred: 50 },
  ]
  expect told(200, row: still)[0]
    == "Got its preferred width. Nothing is spare or missing on its line, so it keeps its preferred 150 px."
  expect told(300, row: still)[0]
    == "Has no appetite. Its appetite is 0, so it takes no spare space and keeps its preferred 150 px."
  expect told(180, row: still) == [
    "Has no give. Its give is 0, so it covers none of the missing space and keeps its preferred 150 px.",
    "Has nothing to give. Its preferred width is 0 px, so it can't get any narrower.",
    "Frozen at its minimum. In round 1 its share of the missing space came to 20 px, but its minimum of 50 px let it give up none.",
  ]
}

test "a growing box names its minimum only while its share falls short of it" {
  row = [
    Box { kind: :menu, preferred: 0, minimum: 200 },
    Box { kind: :story, preferred: 0 },
    Box { kind: :photo, preferred: 0 },
  ]
  expect told(720, row: row)[0]
    == "Took its share. Shares count from preferred widths. Its appetite is 1 out of 3, so it takes 240 of the 720 spare px."
  expect told(480, row: row)[..2] == [
    "Frozen at its minimum. In round 1 its share of the spare space came to 160 px, but its minimum of 200 px made it take 200.",
    "Took its share. Shares count from preferred widths. Menu took 200 of the 480 spare px and froze. Its appetite is 1 out of 2, so it takes 140 of the other 280.",
  ]
}

test "a box that prefers more than its maximum names that until its share takes it lower" {
  row = [Box { kind: :menu, preferred: 600, maximum: 250 }, Box { kind: :story, preferred: 400 }]
  expect told(790, row: row)[0]
    == "Held at its maximum. It prefers 600 px, but its maximum holds it at 250 px. So it takes no spare space."
  expect told(610, row: row)[0]
    == "Frozen at its maximum. In round 1 its share of the missing space came to 234 px, but its maximum of 250 px made it give up 350."
  expect told(400, row: row).all(said => said.starts_with("Gave up its share."))
}

test "a limit that only held a box for a round isn't blamed" {
  row = [
    Box { kind: :menu, preferred: 0, minimum: 300 },
    Box { kind: :story, preferred: 0, maximum: 180 },
    Box { kind: :photo, preferred: 0 },
  ]
  expect told(600, row: row)[1].starts_with("Took its share.")
}

test "a box that stays at its minimum isn't said to keep its preferred width" {
  row = [
    Box { kind: :logo, preferred: 50, minimum: 120, appetite: 0 },
    Box { kind: :search, preferred: 200 },
  ]
  held = "Held at its minimum. It prefers 50 px, but its minimum holds it at 120 px."
  expect [590, 320, 300].map(container => told(container, row: row)[0]) == [
    "{held} Its appetite is 0, so it takes no spare space.",
    "{held} Nothing is spare or missing on its line.",
    "{held} So it covers none of the missing space.",
  ]
}

fn sums(container: Container, row: [Box]) -> List<Text> {
  workings(Line(row, 0, container).end.slots[0])
}

const padded = [
  Box { kind: :menu, preferred: 150, side_padding: 20 },
  Box { kind: :story, preferred: 450, side_padding: 20 },
  Box { kind: :photo, preferred: 200, side_padding: 20 },
]

test "a padded box's weight leaves out its padding, and it stops there" {
  expect told(640, row: padded)[0]
    == "Gave up its share. Its weight is 110 out of 680, so it gives up 25.88… of the 160 missing px, rounded up to 26."
  expect sums(640, padded) == ["Weight: give 1 × (150 − padding 2 × 20) = 110"]
  expect sums(900, padded) == []
  expect told(100, row: padded).all(said => said.starts_with("Frozen at its padding."))
}

test "a typed minimum is named if it equals the padding, but not if it's less" {
  for (minimum, limit) in [(39, "padding"), (40, "minimum")] {
    row = padded.map(box => box.adjusted(:minimum, minimum))
    expect told(100, row: row)[0].starts_with("Frozen at its {limit}.")
  }
}

test "a box that prefers less than its padding counts from its padding" {
  menu = Box { kind: :menu, preferred: 0, side_padding: 30 }
  others = [Box { kind: :story, preferred: 0 }, Box { kind: :photo, preferred: 0 }]
  expect told(480, row: [menu] + others)[0]
    == "Took its share. Its appetite is 1 out of 3, so it takes 140 of the 420 spare px. That comes on top of its 60 px of padding."
  expect sums(480, [menu] + others) == ["Preferred 0 counts as padding 2 × 30 = 60"]
  expect told(480, row: [Box { ..menu, appetite: 0 }] + others)[0]
    == "Held at its padding. It prefers 0 px, but its padding holds it at 60 px. Its appetite is 0, so it takes no spare space."
}

test "a word is named only while it holds its box" {
  story = Box { kind: :story, preferred: 0, minimum: none, content: 600, word: 240 }
  row = [Box { kind: :menu, preferred: 0 }, story, Box { kind: :photo, preferred: 0 }]
  expect told(780, row: row)[1].starts_with("Took its share.")
  expect told(480, row: row)[1]
    == "Frozen at its longest word. In round 1 its share of the spare space came to 160 px, but its longest word of 240 px made it take 240."
}

test "an auto minimum is put down to the padding if the word adds nothing to it" {
  wide = Box { kind: :story, preferred: 500, give: 0 }
  box = Box { kind: :menu, preferred: 60, minimum: none, content: 80, side_padding: 10 }
  for (menu, limit) in [
    (box, "padding"),
    (Box { ..box, word: 1 }, "longest word"),
    (Box { ..box, word: 80, maximum: 20 }, "padding"),
    (Box { ..box, side_padding: 0 }, "minimum"),
  ] {
    expect told(100, row: [menu, wide])[0].starts_with("Frozen at its {limit}.")
  }
}

test "a card works out each auto width, and says if the maximum cut one" {
  menu = Box {
    kind: :menu,
    preferred: none,
    minimum: none,
    content: 120,
    word: 60,
    side_padding: 10,
  }

  expect sums(200, [menu]) == [
    "Auto preferred: content 120 + padding 2 × 10 = 140",
    "Auto minimum: word 60 + padding 2 × 10 = 80",
  ]
  expect sums(200, [Box { ..menu, maximum: 80 }])[1].starts_with("Auto minimum")
  expect sums(200, [Box { ..menu, maximum: 79 }])[1]
    == "Its maximum cut its auto minimum to 79, from word 60 + padding 2 × 10 = 80"
}

test "each sum on a card ends in the model's number" (sample: Sample) {
  scene = sample.scene()
  for at, line in scene.lines() {
    plain = plain_lines(scene)[at]
    for i, it in plain.boxes {
      (box, padding) = (it.box, 2 * it.box.side_padding)
      var answers = List<Int>()
      if box.preferred is none or (asked_of(box) < padding and it.weight > 0) {
        answers.push(preferred_of(box))
      }

      if box.minimum is none { answers.push(box.word + padding) }
      if plain.slack < 0 and it.weight > 0 and padding > 0 { answers.push(it.weight) }
      expect workings(line.end.slots[i]).filter_map(sum => numbers_in(sum).last())
        == answers.map(answer => F64(answer))
    }
  }
}

test "each explanation has the model's numbers, and words that go with them" (sample: Sample) {
  scene = sample.scene()
  plain = plain_lines(scene)
  for at, line in scene.lines() {
    for i, each in plain[at].boxes {
      said = "{headline(reason_for(line, i))}. {explain(line, i)}"
      phrases = phrases_for(each, plain[at])
      expect phrases.filter(phrase => not said.contains(phrase)) == []
      expect numbers_in(said) == numbers_in(phrases.join(" "))
    }
  }
}

// What an explanation has to say, including all of its numbers in order.
fn phrases_for(each: PlainBox, line: PlainLine) -> List<Text> {
  keeps = "keeps its preferred {each.width} px"
  if each.weight == 0 and each.width != asked_of(each.box) { return hold_phrases(each, line) }
  if line.slack == 0 { return ["Got its preferred width", keeps] }
  if each.frozen_in is some(round) { return freeze_phrases(each, line, round) }
  if each.weight > 0 { return share_phrases(each, line) + base_phrases(each.box) }
  if line.slack > 0 { return ["Has no appetite", "appetite is 0", keeps] }
  if each.box.give == 0 { return ["Has no give", "give is 0", keeps] }
  if each.width > 0 {
    return ["Has nothing to give", "preferred {each.width} px is all padding"]
  }

  ["Has nothing to give", "preferred width is {each.width} px"]
}

fn base_phrases(box: Box) -> List<Text> {
  if box.side_padding == 0 or asked_of(box) > 2 * box.side_padding { return [] }
  ["on top of its {2 * box.side_padding} px of padding"]
}

fn hold_phrases(each: PlainBox, line: PlainLine) -> List<Text> {
  limit = if asked_of(each.box) < each.width { floor_name(each.box) } else { "maximum" }
  var phrases: List<Text> = [
    "Held at its {limit}",
    "prefers {asked_of(each.box)} px",
    "{limit} holds it at {each.width} px",
  ]
  if line.slack == 0 { return phrases + ["Nothing is spare or missing"] }
  if line.slack > 0 and limit != "maximum" { phrases.push("appetite is 0") }
  if line.slack < 0 and limit == "maximum" { phrases.push("give is 0") }
  phrases + ["{wording(line).space} space"]
}

fn freeze_phrases(each: PlainBox, line: PlainLine, round: Int) -> List<Text> {
  words = wording(line)
  limit = each.stops[round - 1]
  effect = if is_full(each, line) {
    "let it {words.verb} {if each.moved() == 0 { "none" } else { "only {each.moved()}" }}."
  } else {
    "made it {words.verb} {each.moved()}."
  }

  [
    "Frozen at its {limit}",
    "round {round} its share",
    "{words.space} space came to {long_division(each)} px",
    limit_phrase(each, limit),
    effect,
  ]
}

fn limit_phrase(each: PlainBox, limit: Str) -> Text {
  match limit {
    "padding" => "its {each.width} px of padding"
    "longest word" if each.width != each.box.word =>
      "its {limit}, which holds it at {each.width} px"
    else => "its {limit} of {each.width} px"
  }
}

// Whether a frozen box is at the limit that its line is heading for.
fn is_full(each: PlainBox, line: PlainLine) -> Bool {
  (each.stops.last() == "maximum") == (line.slack > 0)
}

fn share_phrases(each: PlainBox, line: PlainLine) -> List<Text> {
  (words, frozen) = (wording(line), line.frozen())
  total = line.boxes.filter(it => it.weight > 0).sum(it => it.moved())
  var phrases = List<Text>(), whole = "the {total} {words.space} px", opening = "{words.title}."
  if total != line.slack.abs() { opening += " Shares count from preferred widths." }
  if frozen.is_empty() {
    phrases.push(opening)
  } else {
    (names, taken) = (listed(frozen.map(it => it.box.name())), frozen.sum(it => it.moved()))
    phrases.push("{opening} {names} {words.past} {taken} of {whole} and froze.")
    whole = "the other {total - taken}"
  }

  if line.boxes.count(it => it.is_sharing()) == 1 {
    are_full = frozen.all(it => is_full(it, line))
    others = if are_full { "can {words.ability}" } else { "is still sharing" }
    return phrases + ["No other box on its line {others}, so it {words.verbs} all of {whole}."]
  }

  exact = F64(each.pot * each.weight) / F64(each.total_weight)
  way = if F64(each.moved()) > exact { "up" } else { "down" }
  ending = if F64(each.moved()) == exact { "." } else { ", rounded {way} to {each.moved()}." }
  weight = if line.slack < 0 and each.box.side_padding > 0 { "weight" } else { words.weight }
  phrases.push("Its {weight} is {each.weight} out of {each.total_weight},")
  phrases + ["it {words.verbs} {long_division(each)} of {whole}{ending}"]
}

data Wording {
  title: Text,
  space: Text,
  weight: Text,
  verb: Text,
  verbs: Text,
  past: Text,
  ability: Text,
}

const growing = Wording {
  title: "Took its share",
  space: "spare",
  weight: "appetite",
  verb: "take",
  verbs: "takes",
  past: "took",
  ability: "grow",
}

const shrinking = Wording {
  title: "Gave up its share",
  space: "missing",
  weight: "give × preferred width",
  verb: "give up",
  verbs: "gives up",
  past: "gave up",
  ability: "shrink",
}

fn wording(line: PlainLine) -> Wording {
  if line.slack > 0 { growing } else { shrinking }
}

// The box's exact share, to two places at most.
fn long_division(each: PlainBox) -> Text {
  (top, bottom) = (each.pot * each.weight, each.total_weight)
  var digits = "{top / bottom}", rest = top % bottom
  for point in [".", ""] {
    if rest == 0 { break }
    digits += "{point}{rest * 10 / bottom}"
    rest = rest * 10 % bottom
  }

  if rest == 0 { digits } else { "{digits}…" }
}

fn numbers_in(text: Str) -> List<F64> {
  text.words()
    .list()
    .filter_map(word => word.replace("…", "").trim_chars(ascii_set(".,")).to_float())
}

expect numbers_in("to 2.5, then 3.33… of 4.") == [2.5, 3.33, 4.0]

test "the random rows reach every kind of explanation" {
  var said = ""
  for seed in 0..400 {
    for line in random_scene(seed).lines()
        + outside_scene(seed).lines()
        + filled_scene(seed).lines() {
      for i in 0..line.end.slots.size { said += explain(line, i) }
    }
  }

  phrases = [
    "Nothing is spare", "appetite is 0", "give is 0", "width is 0", "take none", "take only",
    "give up none", "give up only", "round 2", "round 3", "and froze", "can grow", "can shrink",
    "rounded up", "rounded down", "…", "made it take", "made it give up", "still sharing",
    "Shares count", "px. Nothing", "px. So it takes", "px. So it covers", "px. Its appetite",
    "px. Its give", "all padding", "on top of", "padding holds", "padding let", "Its weight",
    "word holds", "word of", "word, which",
  ]
  expect phrases.filter(phrase => not said.contains(phrase)) == []
}

// These sentences are made from one line, so they can't know what's true of the others.
test "a sentence about every box, or all the space, keeps to its own line" (sample: Sample) {
  for line in sample.scene().lines() {
    var said = List.filled_by(line.end.slots.size, i => explain(line, i))
    if line.rounds.is_empty() { said.push(idle_caption(line)) }
    for sentence in said.join(".").lower_ascii().split('.') {
      is_sweeping = ["no box", "no other", "nothing"].any(phrase => sentence.contains(phrase))
      if is_sweeping { expect sentence.contains(" line") }
    }
  }
}

test "a box's facts leave out only what's usual, or has a knob" {
  box = Box { kind: :menu, minimum: 1, preferred: 20, maximum: 899, appetite: 2, give: 3 }
  expect facts(box) == "prefers 20 · min 1 · max 899 · appetite 2 · give 3"
  expect facts(Box { ..box, give: 0 }, except: [:minimum, :appetite])
    == "prefers 20 · max 899 · give 0"
  expect facts(Box { kind: :menu, preferred: 0 }) == "prefers 0 · appetite 1"
}
