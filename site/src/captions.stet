// The words that go with a line's start, its rounds and its leftover space.
import ./box { Limit }
import ./line { Line }
import ./placing { Placed }
import ./slot { pot_of }
import ./terms { terms_for }
import ./words { clause, listed }

pub fn start_caption(line: Line) -> Text {
  if line.slack == 0 { return "an exact fit" }
  "{line.slack.abs()} px {terms_for(line.mode()).space}"
}

// Rounds are counted from 0 here.
pub fn round_caption(line: Line, round: Int) -> Text {
  var caption = task_of(line, round)
  stops = Limit.all.filter_map(limit => stopped_at(limit, line, round))
  if not stops.is_empty() { caption += ", and {joined_by_while(stops)}" }
  extra = line.too_much(line.rounds[round])
  if extra == 0 { return caption }
  "{caption}. That {terms_for(line.mode()).does} {extra} px too much"
}

// A clause may have an "and" of its own.
fn joined_by_while(clauses: [Text]) -> Text {
  last = clauses.size - 1
  if last == 0 { clauses[0] } else { "{clauses[..last].join(", ")} while {clauses[last]}" }
}

fn task_of(line: Line, round: Int) -> Text {
  terms = terms_for(line.mode())
  if round == 0 {
    task = "{line.amount} px to {terms.task}"
    if line.head_start() == 0 { return task }
    return "{task}, counting {line.head_start()} already {terms.done}"
  }

  left = line.before(round).misfit()
  if line.too_much(line.before(round)) > 0 { return "{left} px to {terms.undo}" }
  if left == 0 { "the rest share again" } else { "{left} px still to {terms.task}" }
}

// Names the boxes whose shares break this limit. They either all freeze, or are all only held.
fn stopped_at(limit: Limit, line: Line, round: Int) -> Text? {
  before = line.before(round).slots
  pot = pot_of(before, line.amount)
  stopped = before.filter(slot => not slot.is_frozen() and slot.limit_broken_by(pot) == limit)
  first = try line.index_of((try stopped.first()).box.kind)
  (one, several) = if not line.rounds[round].slots[first].is_frozen() {
    ("is only held at", "are only held at")
  } else if line.head_start() > 0 {
    // "Hits" tells of a box that runs into its limit, and so freezes. On this line one may have
    // been at its limit from the start, or only be held there, so the freeze is named outright.
    ("freezes at", "freeze at")
  } else {
    ("hits", "hit")
  }

  names = stopped.map(slot => slot.box.name())
  clause(names, "{one} its {limit.label}", "{several} their {limit.plural}")
}

// Says why a line has no rounds.
pub fn idle_caption(line: Line) -> Str {
  match line.mode() {
    :fitting => "this line has nothing to share"
    :shrinking => "no box on this line can shrink"
    :growing if line.boxes().any(box => box.appetite > 0) => "no box on this line can grow"
    :growing => "no box on this line has an appetite"
  }
}

// Says how much was left over and where it went, unless it simply stayed at the end by choice.
pub fn leftover_caption(placed: Placed) -> Text? {
  pixels = placed.row.spare()
  if pixels == 0 or placed.justify == :end { return none }
  "{pixels} px {if pixels == 1 { "was" } else { "were" }} left over, and {destination(placed)}"
}

fn destination(placed: Placed) -> Text {
  (row, before, after) = (placed.row, placed.before(), placed.after())
  if placed.justify == :center {
    if before == after { return "each side got {before} of them" }
    return "the left side got {before} and the right {after}"
  }

  gains = List.filled_by(row.slots.size - 1, i => placed.gap_before(i + 1) - row.gap)
  match gains {
    [] => "stayed after {row.slots[0].box.name()}, which is alone on its line"
    [_] => "went into the gap"
    [first, ..] if gains.last() == first => "each gap got {first} of them"
    else => "the gaps got {listed(gains.map(gain => "{gain}"))}"
  }
}
