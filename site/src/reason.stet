// Finds the limit or the share that decided a box's width.
import ./line { Line }
import ./slot { Freeze, Pot, is_pot_of }

pub type Reason =
  | exact_fit
  | no_appetite
  | no_give
  | nothing_to_give
  | at_maximum(Freeze)
  | at_minimum(Freeze)
  | took_share
  | gave_share

pub fn reason_for(line: Line, index: Int) -> Reason {
  require 0 <= index < line.end.slots.size
  claim never panics
  claim decided(result, line, index)

  // The reader is never told of a maximum that the page shows as "none".
  claim if result is :at_maximum(_) { line.end.slots[index].box.has_maximum() }

  slot = line.end.slots[index]
  is_growing = line.slack > 0
  if line.slack == 0 { return :exact_fit }
  if slot.freeze is some(freeze) {
    proof trace_back(freeze, line, index, line.rounds.size)
    proof frozen_with_less_room(freeze, line, index)
    return if is_growing { :at_maximum(freeze) } else { :at_minimum(freeze) }
  }

  if is_growing {
    return if slot.box.appetite == 0 { :no_appetite } else { :took_share }
  }

  if slot.box.give == 0 { return :no_give }
  if slot.box.preferred == 0 { :nothing_to_give } else { :gave_share }
}

// What each reason promises, in the box's own numbers. A limit only counts as the reason if the
// box's share would break it, both in the round where it froze and at the rate that the others got.
spec fn decided(reason: Reason, line: Line, index: Int) -> Bool {
  require 0 <= index < line.end.slots.size

  slot = line.end.slots[index]
  (box, width) = (slot.box, slot.width())
  (room_above, room_below) = (box.maximum - box.preferred, box.preferred - box.minimum)
  softness = box.give * box.preferred
  match reason {
    :exact_fit => line.slack == 0 and width == box.preferred
    :no_appetite => line.slack > 0 and box.appetite == 0 and width == box.preferred
    :no_give => line.slack < 0 and box.give == 0 and width == box.preferred
    :nothing_to_give => line.slack < 0 and box.preferred == 0 and width == 0
    :at_maximum(freeze) => line.slack > 0
      and width == box.maximum
      and happened(freeze, line, index)
      and exceeds(freeze.pot, box.appetite, room_above)
      and exceeds(line.pot, box.appetite, room_above)
    :at_minimum(freeze) => line.slack < 0
      and width == box.minimum
      and happened(freeze, line, index)
      and exceeds(freeze.pot, softness, room_below)
      and exceeds(line.pot, softness, room_below)
    :took_share => line.slack > 0
      and rounds_to(line.pot, box.appetite, width - box.preferred)
      and not exceeds(line.pot, box.appetite, room_above)
    :gave_share => line.slack < 0
      and rounds_to(line.pot, softness, box.preferred - width)
      and not exceeds(line.pot, softness, room_below)
  }
}

// The box is drawn frozen from the round that's named, and not before, and the pot is that round's.
spec fn happened(freeze: Freeze, line: Line, index: Int) -> Bool {
  require 0 <= index < line.end.slots.size

  1 <= freeze.round <= line.rounds.size
    and is_pot_of(freeze.pot, line.before(freeze.round - 1).slots, line.slack.abs())
    and every at, row in line.rounds { row.slots[index].is_frozen() == (at + 1 >= freeze.round) }
}

// An exact share is `pot.pixels * weight / pot.weight`. These two multiply that division out.
spec fn exceeds(pot: Pot, weight: Int, room: Int) -> Bool {
  pot.pixels * weight > room * pot.weight
}

spec fn rounds_to(pot: Pot, weight: Int, pixels: Int) -> Bool {
  weight > 0 and (pixels - 1) * pot.weight < pot.pixels * weight < (pixels + 1) * pot.weight
}

// No share is more than the whole slack, so a box with room for all of that never freezes.
proof fn frozen_with_less_room(freeze: Freeze, line: Line, index: Int) {
  require 0 <= index < line.end.slots.size
  require line.end.slots[index].freeze == freeze and happened(freeze, line, index)

  spec slot = line.end.slots[index]
  claim slot.room() < line.slack.abs()
  claim line.slack + slot.box.preferred <= line.end.container

  prove not line.before(freeze.round - 1).slots[index].is_frozen()
  prove slot.weight() <= freeze.pot.weight
  prove slot.room() < freeze.pot.pixels
}

// Follows a freeze up through the rows, to the round that made it.
proof fn trace_back(freeze: Freeze, line: Line, index: Int, done: Int) {
  require 0 <= index < line.end.slots.size and 0 <= done <= line.rounds.size
  require line.before(done).slots[index].freeze == freeze
  claim 1 <= freeze.round <= done
  claim is_pot_of(freeze.pot, line.before(freeze.round - 1).slots, line.slack.abs())
  claim every at in 0..done {
    line.rounds[at].slots[index].is_frozen() == (at + 1 >= freeze.round)
  }

  if done > 0 {
    if line.before(done - 1).slots[index].is_frozen() {
      trace_back(freeze, line, index, done - 1)
    } else {
      never_thaws(line, index, done - 1)
    }
  }
}

proof fn never_thaws(line: Line, index: Int, done: Int) {
  require 0 <= index < line.end.slots.size and 0 <= done <= line.rounds.size
  require not line.before(done).slots[index].is_frozen()
  claim every at in 0..done { not line.rounds[at].slots[index].is_frozen() }

  if done > 0 { never_thaws(line, index, done - 1) }
}
