import ./model { PlainBox, PlainLine, plain_lines }
import ./row { Container }
import ./samples { Sample, random_scene }
import ./slices { idle_caption }

const boxes = [
  Box { kind: :menu, minimum: 90, preferred: 100, maximum: 120 },
  Box { kind: :photo, minimum: 100, preferred: 200, maximum: 300, appetite: 2 },
  Box { kind: :story, preferred: 100 },
]

fn told(container: Container, row: [Box] = boxes) -> List<Text> {
  line = Line(row, 0, container)
  List.filled_by(row.size, i => "{headline(reason_for(line, i))}. {explain(line, i)}")
}

test "a share says which way it was rounded" {
  expect told(410) == [
    "Took its share. Its appetite is 1 out of 4, so it takes 2.5 of the 10 spare px, rounded up to 3.",
    "Took its share. Its appetite is 2 out of 4, so it takes 5 of the 10 spare px.",
    "Took its share. Its appetite is 1 out of 4, so it takes 2.5 of the 10 spare px, rounded down to 2.",
  ]
}

test "a limit isn't blamed until the share goes past it" {
  expect told(480)[0]
    == "Took its share. Its appetite is 1 out of 4, so it takes 20 of the 80 spare px."
  expect told(481)[0]
    == "Frozen at its maximum. In round 1 its share of the spare space came to 20.25 px, but its maximum of 120 px let it take only 20."
}

test "a later share is a part of what the frozen boxes left" {
  expect told(590)[1..] == [
    "Frozen at its maximum. By round 2 its share of the spare space came to 113.33… px, but its maximum of 300 px let it take only 100.",
    "Took its share. Menu and Photo took 120 of the 190 spare px and froze. No other box on its line can grow, so it takes all of the other 70.",
  ]
  expect told(300)[..2] == [
    "Frozen at its minimum. In round 1 its share of the missing space came to 25 px, but its minimum of 90 px let it give up only 10.",
    "Gave up its share. Menu gave up 10 of the 100 missing px and froze. Its give × preferred width is 200 out of 300, so it gives up 60 of the other 90.",
  ]
}

test "a box that doesn't move says why not" {
  still = [
    Box { kind: :logo, preferred: 150, appetite: 0, give: 0 },
    Box { kind: :menu, preferred: 0 },
    Box { kind: :cart, minimum: 50, preferred: 50 },
  ]
  expect told(200, row: still)[0]
    == "Got its preferred width. Nothing is spare or missing on its line, so it keeps its preferred 150 px."
  expect told(300, row: still)[0]
    == "Has no appetite. Its appetite is 0, so it takes no spare space and keeps its preferred 150 px."
  expect told(180, row: still) == [
    "Has no give. Its give is 0, so it covers none of the missing space and keeps its preferred 150 px.",
    "Has nothing to give. Its preferred width is 0 px, so it can't get any narrower.",
    "Frozen at its minimum. In round 1 its share of the missing space came to 20 px, but its minimum of 50 px let it give up none.",
  ]
}

test "each explanation has the model's numbers, and words that go with them" (sample: Sample) {
  scene = sample.scene()
  plain = plain_lines(scene)
  for at, line in scene.lines() {
    for i, each in plain[at].boxes {
      said = "{headline(reason_for(line, i))}. {explain(line, i)}"
      phrases = phrases_for(each, plain[at])
      expect phrases.filter(phrase => not said.contains(phrase)) == []
      expect numbers_in(said) == numbers_in(phrases.join(" "))
    }
  }
}

// What an explanation has to say, including all of its numbers in order.
fn phrases_for(each: PlainBox, line: PlainLine) -> List<Text> {
  keeps = "keeps its preferred {each.width} px"
  if line.slack == 0 { return ["Got its preferred width", keeps] }
  if each.frozen_in is some(round) { return freeze_phrases(each, line, round) }
  if each.weight > 0 { return share_phrases(each, line) }
  if line.slack > 0 { return ["Has no appetite", "appetite is 0", keeps] }
  if each.box.give == 0 { return ["Has no give", "give is 0", keeps] }
  ["Has nothing to give", "preferred width is {each.width} px"]
}

fn freeze_phrases(each: PlainBox, line: PlainLine, round: Int) -> List<Text> {
  words = wording(line)
  [
    "Frozen at its {words.limit}",
    "round {round} its share",
    "{words.space} space came to {long_division(each)} px",
    "its {words.limit} of {each.width} px",
    "let it {words.verb} {if each.moved() == 0 { "none" } else { "only {each.moved()}" }}.",
  ]
}

fn share_phrases(each: PlainBox, line: PlainLine) -> List<Text> {
  (words, frozen) = (wording(line), line.frozen())
  var phrases = List<Text>(), whole = "the {line.slack.abs()} {words.space} px"
  if frozen.is_empty() {
    phrases.push(words.title)
  } else {
    (names, taken) = (listed(frozen.map(it => it.box.name())), frozen.sum(it => it.moved()))
    phrases.push("{words.title}. {names} {words.past} {taken} of {whole} and froze.")
    whole = "the other {line.slack.abs() - taken}"
  }

  if line.boxes.count(it => it.frozen_in is none and it.weight > 0) == 1 {
    return phrases
      + ["No other box on its line can {words.ability}, so it {words.verbs} all of {whole}."]
  }

  exact = F64(each.pot * each.weight) / F64(each.total_weight)
  way = if F64(each.moved()) > exact { "up" } else { "down" }
  ending = if F64(each.moved()) == exact { "." } else { ", rounded {way} to {each.moved()}." }
  phrases.push("Its {words.weight} is {each.weight} out of {each.total_weight},")
  phrases + ["it {words.verbs} {long_division(each)} of {whole}{ending}"]
}

data Wording {
  title: Text,
  space: Text,
  limit: Text,
  weight: Text,
  verb: Text,
  verbs: Text,
  past: Text,
  ability: Text,
}

const growing = Wording {
  title: "Took its share",
  space: "spare",
  limit: "maximum",
  weight: "appetite",
  verb: "take",
  verbs: "takes",
  past: "took",
  ability: "grow",
}

const shrinking = Wording {
  title: "Gave up its share",
  space: "missing",
  limit: "minimum",
  weight: "give × preferred width",
  verb: "give up",
  verbs: "gives up",
  past: "gave up",
  ability: "shrink",
}

fn wording(line: PlainLine) -> Wording {
  if line.slack > 0 { growing } else { shrinking }
}

// The box's exact share, to two places at most.
fn long_division(each: PlainBox) -> Text {
  (top, bottom) = (each.pot * each.weight, each.total_weight)
  var digits = "{top / bottom}", rest = top % bottom
  for point in [".", ""] {
    if rest == 0 { break }
    digits += "{point}{rest * 10 / bottom}"
    rest = rest * 10 % bottom
  }

  if rest == 0 { digits } else { "{digits}…" }
}

fn numbers_in(text: Str) -> List<F64> {
  text.words()
    .list()
    .filter_map(word => word.replace("…", "").trim_chars(ascii_set(".,")).to_float())
}

expect numbers_in("to 2.5, then 3.33… of 4.") == [2.5, 3.33, 4.0]

test "the random rows reach every kind of explanation" {
  var said = ""
  for seed in 0..400 {
    for line in random_scene(seed).lines() {
      for i in 0..line.end.slots.size { said += explain(line, i) }
    }
  }

  phrases = [
    "Nothing is spare", "appetite is 0", "give is 0", "width is 0", "take none", "take only",
    "give up none", "give up only", "round 2", "round 3", "and froze", "can grow", "can shrink",
    "rounded up", "rounded down", "…",
  ]
  expect phrases.filter(phrase => not said.contains(phrase)) == []
}

// These sentences are made from one line, so they can't know what's true of the others.
test "a sentence about every box, or all the space, keeps to its own line" (sample: Sample) {
  for line in sample.scene().lines() {
    var said = List.filled_by(line.end.slots.size, i => explain(line, i))
    if line.rounds.is_empty() { said.push(idle_caption(line)) }
    for sentence in said.join(".").lower_ascii().split('.') {
      is_sweeping = ["no box", "no other", "nothing"].any(phrase => sentence.contains(phrase))
      if is_sweeping { expect sentence.contains(" line") }
    }
  }
}

test "a box's facts leave out only what's usual, or has a knob" {
  box = Box { kind: :menu, minimum: 1, preferred: 20, maximum: 899, appetite: 2, give: 3 }
  expect facts(box) == "prefers 20 · min 1 · max 899 · appetite 2 · give 3"
  expect facts(Box { ..box, give: 0 }, except: [:minimum, :appetite])
    == "prefers 20 · max 899 · give 0"
  expect facts(Box { kind: :menu, preferred: 0 }) == "prefers 0 · appetite 1"
}
