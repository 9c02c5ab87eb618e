// Puts a box's reason into words, with numbers that a reader can check by hand.
import ./box { Box, Setting }
import ./line { Line }
import ./reason { Reason, reason_for }
import ./slot { Freeze, Mode, Pot, Slot }
import ./words { listed, quotient }

pub table headline(reason: Reason) -> Str {
  :exact_fit       => "Got its preferred width"
  :no_appetite     => "Has no appetite"
  :no_give         => "Has no give"
  :nothing_to_give => "Has nothing to give"
  :at_maximum(_)   => "Frozen at its maximum"
  :at_minimum(_)   => "Frozen at its minimum"
  :took_share      => "Took its share"
  :gave_share      => "Gave up its share"
}

pub table space_word(mode: Mode) -> Str {
  :growing or :fitting => "spare"
  :shrinking           => "missing"
}

pub fn explain(line: Line, index: Int) -> Text {
  slot = line.end.slots[index]
  keeps = "keeps its preferred {slot.box.preferred} px"
  match reason_for(line, index) {
    :exact_fit => "Nothing is spare or missing on its line, so it {keeps}."
    :no_appetite => "Its appetite is 0, so it takes no spare space and {keeps}."
    :no_give => "Its give is 0, so it covers none of the missing space and {keeps}."
    :nothing_to_give => "Its preferred width is 0 px, so it can't get any narrower."
    :at_maximum(freeze) | :at_minimum(freeze) => explain_freeze(slot, freeze)
    :took_share | :gave_share => explain_share(slot, line)
  }
}

fn explain_freeze(slot: Slot, freeze: Freeze) -> Text {
  when = if freeze.round == 1 { "In round 1" } else { "By round {freeze.round}" }
  (limit, verb) = match slot.mode {
    :growing | :fitting => ("maximum of {slot.box.maximum} px", "take")
    :shrinking => ("minimum of {slot.box.minimum} px", "give up")
  }

  allowed = if slot.moved == 0 { "none" } else { "only {slot.moved}" }
  share =
    "its share of the {space_word(slot.mode)} space came to {exact_share(slot, freeze.pot)} px"
  "{when} {share}, but its {limit} let it {verb} {allowed}."
}

fn explain_share(slot: Slot, line: Line) -> Text {
  (pot, amount) = (line.pot, line.slack.abs())
  (weight_name, verb, past, ability) = match slot.mode {
    :growing | :fitting => ("appetite", "takes", "took", "grow")
    :shrinking => ("give × preferred width", "gives up", "gave up", "shrink")
  }

  frozen = line.end.slots.filter(other => other.is_frozen()).map(other => other.box.name())
  space = "the {amount} {space_word(slot.mode)} px"
  (opening, rest) = if frozen.is_empty() {
    ("", space)
  } else {
    (
      "{listed(frozen)} {past} {amount - pot.pixels} of {space} and froze. ",
      "the other {pot.pixels}",
    )
  }

  if slot.weight() == pot.weight {
    return "{opening}No other box on its line can {ability}, so it {verb} all of {rest}."
  }

  part = "Its {weight_name} is {slot.weight()} out of {pot.weight}"
  "{opening}{part}, so it {verb} {exact_share(slot, pot)} of {rest}{rounding_note(slot, pot)}."
}

fn exact_share(slot: Slot, pot: Pot) -> Text { quotient(pot.pixels * slot.weight(), pot.weight) }

fn rounding_note(slot: Slot, pot: Pot) -> Text {
  error = slot.moved * pot.weight - pot.pixels * slot.weight()
  if error == 0 { return "" }
  ", rounded {if error > 0 { "up" } else { "down" }} to {slot.moved}"
}

// A box's numbers in brief, apart from those that have knobs and those that aren't worth a mention.
pub fn facts(box: Box, except: [Setting] = []) -> Text {
  Setting.all
    .filter(setting => not except.has(setting))
    .filter_map(setting => fact(box, setting))
    .join(" · ")
}

fn fact(box: Box, setting: Setting) -> Text? {
  match setting {
    :preferred => "prefers {box.preferred}"
    :minimum if box.minimum > 0 => "min {box.minimum}"
    :maximum if box.has_maximum() => "max {box.maximum}"
    :appetite => "appetite {box.appetite}"
    :give if box.give != 1 => "give {box.give}"
    else => none
  }
}
