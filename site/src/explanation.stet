// Puts a box's reason into words, with numbers that a reader can check by hand.
import ./box { Box, Limit, Setting }
import ./line { Line }
import ./reason { Reason, reason_for }
import ./slot { Freeze, Mode, Pot, Slot }
import ./terms { terms_for }
import ./words { listed, quotient }

pub fn headline(reason: Reason) -> Text {
  match reason {
    :exact_fit => "Got its preferred width"
    :no_appetite => "Has no appetite"
    :no_give => "Has no give"
    :nothing_to_give => "Has nothing to give"
    :held(limit) => "Held at its {limit.label}"
    :frozen(limit, _) => "Frozen at its {limit.label}"
    :took_share => "Took its share"
    :gave_share => "Gave up its share"
  }
}

pub fn explain(line: Line, index: Int) -> Text {
  slot = line.end.slots[index]
  keeps = "keeps its preferred {slot.width()} px"
  match reason_for(line, index) {
    :exact_fit => "Nothing is spare or missing on its line, so it {keeps}."
    :no_appetite => "Its appetite is 0, so it takes no spare space and {keeps}."
    :no_give => "Its give is 0, so it covers none of the missing space and {keeps}."
    :nothing_to_give if slot.box.padding() > 0 =>
      "Its preferred {slot.width()} px is all padding, so it can't get any narrower."
    :nothing_to_give => "Its preferred width is 0 px, so it can't get any narrower."
    :held(limit) => explain_hold(slot, limit)
    :frozen(limit, freeze) => explain_freeze(slot, freeze, limit)
    :took_share if 0 < slot.box.padding() == slot.box.preferred_width() =>
      "{explain_share(slot, line)} That comes on top of its {slot.box.padding()} px of padding."
    :took_share | :gave_share => explain_share(slot, line)
  }
}

fn explain_hold(slot: Slot, limit: Limit) -> Text {
  holds = "its {limit.label} holds it at {slot.width()} px"
  "It prefers {slot.box.get(:preferred)} px, but {holds}. {why_it_stays(slot.mode, limit)}."
}

table why_it_stays(mode: Mode, limit: Limit) -> Str {
  :fitting   | _        => "Nothing is spare or missing on its line"
  :growing   | :maximum => "So it takes no spare space"
  :growing   | _        => "Its appetite is 0, so it takes no spare space"
  :shrinking | :maximum => "Its give is 0, so it covers none of the missing space"
  :shrinking | _        => "So it covers none of the missing space"
}

fn explain_freeze(slot: Slot, freeze: Freeze, limit: Limit) -> Text {
  when = if freeze.round == 1 { "In round 1" } else { "By round {freeze.round}" }
  terms = terms_for(slot.mode)
  effect = if slot.falls_short(freeze.pot) {
    "made it {terms.move} {slot.moved}"
  } else {
    "let it {terms.move} {if slot.moved == 0 { "none" } else { "only {slot.moved}" }}"
  }

  share = "its share of the {terms.space} space came to {exact_share(slot, freeze.pot)} px"
  "{when} {share}, but its {limit_with_size(slot, limit)} {effect}."
}

fn limit_with_size(slot: Slot, limit: Limit) -> Text {
  match limit {
    :minimum | :maximum => "{limit.label} of {slot.width()} px"
    :word if slot.width() == slot.box.word => "longest word of {slot.width()} px"
    :word => "longest word, which holds it at {slot.width()} px,"
    :padding => "{slot.width()} px of padding"
  }
}

fn explain_share(slot: Slot, line: Line) -> Text {
  // The figure measures the spare or missing space from the starting widths.
  warning = if line.head_start() > 0 { "Shares count from preferred widths. " } else { "" }
  (frozen_part, rest) = after_freezing(line)
  own_part = if slot.weight() == line.pot.weight {
    all_of(rest, line)
  } else {
    share_of(rest, slot, line.pot)
  }

  "{warning}{frozen_part}{own_part}"
}

// A sentence about any boxes that froze, and a phrase for the space that they left to the others.
fn after_freezing(line: Line) -> (Text, Text) {
  terms = terms_for(line.mode())
  space = "the {line.amount} {terms.space} px"
  frozen = line.end.slots.filter(slot => slot.is_frozen()).map(slot => slot.box.name())
  if frozen.is_empty() { return ("", space) }
  (
    "{listed(frozen)} {terms.moved} {line.amount - line.pot.pixels} of {space} and froze. ",
    "the other {line.pot.pixels}",
  )
}

// For the only box on a line that's still sharing.
fn all_of(space: Str, line: Line) -> Text {
  terms = terms_for(line.mode())

  // A box whose share fell short of a limit has stopped, but does have room.
  others = if line.end.slots.any(other => other.falls_short(line.pot)) {
    "is still sharing"
  } else {
    "can {terms.change}"
  }

  "No other box on its line {others}, so it {terms.moves} all of {space}."
}

fn share_of(space: Str, slot: Slot, pot: Pot) -> Text {
  terms = terms_for(slot.mode)
  weight_name = if has_padded_weight(slot) { "weight" } else { terms.weight }
  part = "Its {weight_name} is {slot.weight()} out of {pot.weight}"
  "{part}, so it {terms.moves} {exact_share(slot, pot)} of {space}{rounding_note(slot, pot)}."
}

// Such a weight has no short name, so the card works it out below the explanation.
fn has_padded_weight(slot: Slot) -> Bool { slot.mode == :shrinking and slot.box.padding() > 0 }

fn exact_share(slot: Slot, pot: Pot) -> Text { quotient(pot.pixels * slot.weight(), pot.weight) }

fn rounding_note(slot: Slot, pot: Pot) -> Text {
  error = slot.moved * pot.weight - pot.pixels * slot.weight()
  if error == 0 { return "" }
  ", rounded {if error > 0 { "up" } else { "down" }} to {slot.moved}"
}

// The sums behind each number that the layout used, but the reader didn't type.
pub fn workings(slot: Slot) -> List<Text> {
  box = slot.box
  var sums = List<Text>()
  match box.preferred {
    none => sums.push("Auto preferred: {plus_padding("content", box.content, box)}")
    some(typed) if typed < box.padding() and slot.weight() > 0 =>
      sums.push("Preferred {typed} counts as {both_sides(box)} = {box.padding()}")
    else => {}
  }

  if box.minimum is none {
    sum = plus_padding("word", box.word, box)
    sums.push(
      if box.word_room() > box.maximum {
        "Its maximum cut its auto minimum to {box.maximum}, from {sum}"
      } else {
        "Auto minimum: {sum}"
      }
    )
  }

  if slot.weight() > 0 and has_padded_weight(slot) {
    inner = "{box.preferred_width()} − {both_sides(box)}"
    sums.push("Weight: give {box.give} × ({inner}) = {slot.weight()}")
  }

  sums
}

fn plus_padding(name: Str, width: Int, box: Box) -> Text {
  if box.padding() == 0 { return "{name} {width}" }
  "{name} {width} + {both_sides(box)} = {width + box.padding()}"
}

fn both_sides(box: Box) -> Text { "padding 2 × {box.side_padding}" }

// A box's numbers in brief, apart from those that have knobs and those that aren't worth a mention.
pub fn facts(box: Box, except: [Setting] = []) -> Text {
  Setting.all
    .filter(setting => not except.has(setting))
    .filter_map(setting => fact(box, setting))
    .join(" · ")
}

fn fact(box: Box, setting: Setting) -> Text? {
  match setting {
    :preferred if box.preferred is none => "prefers auto"
    :preferred => "prefers {box.get(:preferred)}"
    :minimum if box.minimum is none => "min auto"
    :minimum if box.get(:minimum) > 0 => "min {box.get(:minimum)}"
    :maximum if box.has_maximum() => "max {box.maximum}"
    :appetite => "appetite {box.appetite}"
    :give if box.give != 1 => "give {box.give}"
    :content if box.content > 0 => "content {box.content}"
    :word if box.word > 0 => "word {box.word}"
    :padding if box.side_padding > 0 => both_sides(box)
    else => none
  }
}
