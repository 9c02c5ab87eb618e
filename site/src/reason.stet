// Finds the limit or the share that decided a box's width.
import ./box { Box, Limit }
import ./line { Line }
import ./sharing { has_head_start }
import ./slot { Freeze, Pot, is_pot_of }

pub type Reason =
  | exact_fit
  | no_appetite
  | no_give
  | nothing_to_give
  | held(Limit)
  | at_maximum(Freeze)
  | at_minimum(Freeze)
  | took_share
  | gave_share

pub fn reason_for(line: Line, index: Int) -> Reason {
  require 0 <= index < line.end.slots.size
  claim never panics
  claim decided(result, line, index)

  // The reader is never told of a maximum that the page shows as "none".
  claim if result is :at_maximum(_) | :held(:maximum) { line.end.slots[index].box.has_maximum() }

  slot = line.end.slots[index]
  if slot.weight() == 0 and slot.box.starting_limit() is some(limit) { return :held(limit) }
  if line.slack == 0 { return :exact_fit }
  if slot.freeze is some(freeze) {
    proof trace_back(freeze, line, index, line.rounds.size)
    proof frozen_with_less_room(freeze, line, index)
    return if slot.frozen_at() == Limit.maximum { :at_maximum(freeze) } else { :at_minimum(freeze) }
  }

  if line.slack > 0 {
    return if slot.box.appetite == 0 { :no_appetite } else { :took_share }
  }

  if slot.box.give == 0 { return :no_give }
  if slot.box.preferred == 0 { :nothing_to_give } else { :gave_share }
}

// What each reason promises, in the box's own numbers. A limit only counts as the reason if the
// box's share would break it, both in the round where it froze and at the rate that the others got.
spec fn decided(reason: Reason, line: Line, index: Int) -> Bool {
  require 0 <= index < line.end.slots.size

  slot = line.end.slots[index]
  (box, width) = (slot.box, slot.width())
  softness = box.give * box.preferred
  fits = not is_over_maximum(box, line.slack, line.pot)
    and not is_under_minimum(box, line.slack, line.pot)
  match reason {
    :exact_fit => line.slack == 0 and width == box.preferred
    :no_appetite => line.slack > 0 and box.appetite == 0 and width == box.preferred
    :no_give => line.slack < 0 and box.give == 0 and width == box.preferred
    :held(:minimum) => box.preferred < box.minimum
      and width == box.minimum
      and (line.slack <= 0 or box.appetite == 0)
    :held(:maximum) =>
      box.preferred > box.maximum and width == box.maximum and (line.slack >= 0 or box.give == 0)
    :nothing_to_give => line.slack < 0 and box.preferred == 0 and width == 0
    :at_maximum(freeze) => width == box.maximum
      and happened(freeze, line, index)
      and is_over_maximum(box, line.slack, freeze.pot)
      and (is_over_maximum(box, line.slack, line.pot) or ends_in_a_tie(line))
    :at_minimum(freeze) => width == box.minimum
      and happened(freeze, line, index)
      and is_under_minimum(box, line.slack, freeze.pot)
      and (is_under_minimum(box, line.slack, line.pot) or ends_in_a_tie(line))
    :took_share =>
      line.slack > 0 and rounds_to(line.pot, box.appetite, width - box.preferred) and fits
    :gave_share => line.slack < 0 and rounds_to(line.pot, softness, box.preferred - width) and fits
  }
}

// Both sides froze at once, and left no boxes and no pixels, so there's no final rate.
spec fn ends_in_a_tie(line: Line) -> Bool {
  line.pot.pixels == 0 and line.pot.weight == 0 and has_head_start(line.start.slots)
}

// The box is drawn frozen from the round that's named, and not before, and the pot is that round's.
spec fn happened(freeze: Freeze, line: Line, index: Int) -> Bool {
  require 0 <= index < line.end.slots.size

  1 <= freeze.round <= line.rounds.size
    and is_pot_of(freeze.pot, line.before(freeze.round - 1).slots, line.amount)
    and every at, row in line.rounds { row.slots[index].is_frozen() == (at + 1 >= freeze.round) }
}

// An exact share is `pot.pixels * weight / pot.weight`. These three multiply that division out.
spec fn is_over_maximum(box: Box, slack: Int, pot: Pot) -> Bool {
  if slack > 0 {
    return pot.pixels * box.appetite > (box.maximum - box.preferred) * pot.weight
  }

  slack < 0 and pot.pixels * (box.give * box.preferred) < (box.preferred - box.maximum) * pot.weight
}

spec fn is_under_minimum(box: Box, slack: Int, pot: Pot) -> Bool {
  if slack > 0 {
    return pot.pixels * box.appetite < (box.minimum - box.preferred) * pot.weight
  }

  slack < 0 and pot.pixels * (box.give * box.preferred) > (box.preferred - box.minimum) * pot.weight
}

spec fn rounds_to(pot: Pot, weight: Int, pixels: Int) -> Bool {
  weight > 0 and (pixels - 1) * pot.weight < pot.pixels * weight < (pixels + 1) * pot.weight
}

// No share is more than the whole slack, so a box with room for all of that never freezes.
proof fn frozen_with_less_room(freeze: Freeze, line: Line, index: Int) {
  require 0 <= index < line.end.slots.size
  require line.end.slots[index].freeze == freeze and happened(freeze, line, index)

  spec slot = line.end.slots[index]
  claim slot.room() < line.amount
  claim line.slack + slot.box.preferred <= line.end.container

  prove not line.before(freeze.round - 1).slots[index].is_frozen()
  prove slot.weight() <= freeze.pot.weight
  prove slot.room() < freeze.pot.pixels
}

// Follows a freeze up through the rows, to the round that made it.
proof fn trace_back(freeze: Freeze, line: Line, index: Int, done: Int) {
  require 0 <= index < line.end.slots.size and 0 <= done <= line.rounds.size
  require line.before(done).slots[index].freeze == freeze
  claim 1 <= freeze.round <= done
  claim is_pot_of(freeze.pot, line.before(freeze.round - 1).slots, line.amount)
  claim every at in 0..done {
    line.rounds[at].slots[index].is_frozen() == (at + 1 >= freeze.round)
  }

  if done > 0 {
    if line.before(done - 1).slots[index].is_frozen() {
      trace_back(freeze, line, index, done - 1)
    } else {
      never_thaws(line, index, done - 1)
    }
  }
}

proof fn never_thaws(line: Line, index: Int, done: Int) {
  require 0 <= index < line.end.slots.size and 0 <= done <= line.rounds.size
  require not line.before(done).slots[index].is_frozen()
  claim every at in 0..done { not line.rounds[at].slots[index].is_frozen() }

  if done > 0 { never_thaws(line, index, done - 1) }
}
