// The slices of space that move in one round, and the words that go with them.
import ./box { Kind }
import ./explanation { space_word }
import ./line { Line }
import ./row { Row }
import ./words { clause }

// `from` and `to` are the slice's left edge before the round and after it.
pub data Portion { key kind: Kind, size: Int, from: Int, to: Int }

// Spare space lies at the end of the row, and each slice of it goes to the end of a box. Missing
// space goes the other way: it's cut from the end of a box, and leaves past the end of the row.
pub fn slices_between(before: Row, after: Row) -> List<Portion> {
  var found = List<Portion>(), outside = min(before.used(), after.used())
  for i, slot in after.slots {
    (kind, size) = (slot.box.kind, slot.moved - before.slots[i].moved)
    if size == 0 { continue }
    found.push(match slot.mode {
      :growing | :fitting => Portion { kind, size, from: outside, to: after.right_of(i) - size }
      :shrinking => Portion { kind, size, from: before.right_of(i) - size, to: outside }
    })

    outside += size
  }

  found
}

pub fn start_caption(line: Line) -> Text {
  if line.slack == 0 { return "an exact fit" }
  "{line.slack.abs()} px {space_word(line.mode())}"
}

// Rounds are counted from 0 here.
pub fn round_caption(line: Line, round: Int) -> Text {
  before = line.before(round)
  (verb, limit) = if line.mode() == :growing { ("share", "maximum") } else { ("cut", "minimum") }
  amount = "{before.leftover()} px {if round > 0 { "still " } else { "" }}to {verb}"
  frozen = line.rounds[round].slots.filter(slot => slot.freeze?.round == round + 1)
  if frozen.is_empty() { return amount }
  names = frozen.map(slot => slot.box.name())
  "{amount}, and {clause(names, "hits its {limit}", "hit their {limit}s")}"
}

// Says why a line has no rounds.
pub fn idle_caption(line: Line) -> Str {
  if line.slack == 0 { return "this line has nothing to share" }
  if line.slack > 0 {
    "no box on this line has an appetite"
  } else {
    "no box on this line can shrink"
  }
}
