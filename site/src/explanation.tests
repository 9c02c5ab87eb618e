import ./row { Container }

const boxes = [
  Box { kind: :menu, minimum: 90, preferred: 100, maximum: 120 },
  Box { kind: :photo, minimum: 100, preferred: 200, maximum: 300, appetite: 2 },
  Box { kind: :story, preferred: 100 },
]

fn told(container: Container, row: [Box] = boxes) -> List<Text> {
  line = Line(row, 0, container)
  List.filled_by(row.size, i => "{headline(reason_for(line, i))}. {explain(line, i)}")
}

test "a share says which way it was rounded" {
  expect told(410) == [
    "Took its share. Its appetite is 1 out of 4, so it takes 2.5 of the 10 spare px, rounded up to 3.",
    "Took its share. Its appetite is 2 out of 4, so it takes 5 of the 10 spare px.",
    "Took its share. Its appetite is 1 out of 4, so it takes 2.5 of the 10 spare px, rounded down to 2.",
  ]
}

test "a limit isn't blamed until the share goes past it" {
  expect told(480)[0]
    == "Took its share. Its appetite is 1 out of 4, so it takes 20 of the 80 spare px."
  expect told(481)[0]
    == "Frozen at its maximum. In round 1 its share of the spare space came to 20.25 px, but its maximum of 120 px let it take only 20."
}

test "a later share is a part of what the frozen boxes left" {
  expect told(590)[1..] == [
    "Frozen at its maximum. By round 2 its share of the spare space came to 113.33… px, but its maximum of 300 px let it take only 100.",
    "Took its share. Menu and Photo took 120 of the 190 spare px and froze. No other box can grow, so it takes all of the other 70.",
  ]
  expect told(300)[..2] == [
    "Frozen at its minimum. In round 1 its share of the missing space came to 25 px, but its minimum of 90 px let it give up only 10.",
    "Gave up its share. Menu gave up 10 of the 100 missing px and froze. Its give × preferred width is 200 out of 300, so it gives up 60 of the other 90.",
  ]
}

test "a box that doesn't move says why not" {
  still = [
    Box { kind: :logo, preferred: 150, appetite: 0, give: 0 },
    Box { kind: :menu, preferred: 0 },
    Box { kind: :cart, minimum: 50, preferred: 50 },
  ]
  expect told(200, row: still)[0]
    == "Got its preferred width. Nothing is spare and nothing is missing, so it keeps its preferred 150 px."
  expect told(300, row: still)[0]
    == "Has no appetite. Its appetite is 0, so it takes no spare space and keeps its preferred 150 px."
  expect told(180, row: still) == [
    "Has no give. Its give is 0, so it covers none of the missing space and keeps its preferred 150 px.",
    "Has nothing to give. Its preferred width is 0 px, so it can't get any narrower.",
    "Frozen at its minimum. In round 1 its share of the missing space came to 20 px, but its minimum of 50 px let it give up none.",
  ]
}
