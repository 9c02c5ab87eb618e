// The lemmas that tie a freeze to the rounds, and to a box's own numbers.
part of reason

spec fn is_short_at(slot: Slot, rate: Rate) -> Bool {
  rate.pixels * slot.weight() < slot.head_start() * rate.weight
}

spec fn is_past_at(slot: Slot, rate: Rate) -> Bool {
  rate.pixels * slot.weight() > slot.room() * rate.weight
}

proof fn in_plain_numbers(slot: Slot, slack: Int, rate: Rate) {
  require slot.is_frozen() and slack != 0 and (slot.mode == :growing) == (slack > 0)
  require rate.pixels >= 0 and rate.weight >= 0

  spec over = is_over_maximum(slot.box, slack, rate)
  spec under = is_under_minimum(slot.box, slack, rate)
  claim if is_past_at(slot, rate) {
    if slack > 0 { over } else { under }
  }

  claim if is_short_at(slot, rate) {
    if slack > 0 { under } else { over }
  }

  claim not (is_past_at(slot, rate) and is_short_at(slot, rate))
}

proof fn still_broken_at_last(freeze: Freeze, line: Line, index: Int) {
  require 0 <= index < line.end.slots.size
  require line.end.slots[index].freeze == freeze and not line.rounds.is_empty()

  spec slot = line.end.slots[index]
  claim last_rate(line).pixels >= 0 and last_rate(line).weight >= 0
  claim if slot.falls_short(freeze.pot) {
    is_short_at(slot, last_rate(line))
  } else {
    is_past_at(slot, last_rate(line))
  }

  spec before = line.before(line.rounds.size - 1).slots
  prove is_round(line.rounds.size, before, line.end.slots, line.amount)
  prove before.sum(frozen_pixels) <= line.end.slots.sum(frozen_pixels)
  prove before[index].box == slot.box and before[index].mode == slot.mode
}

// No share is more than the whole amount, so a box with room for all of that never goes past it.
proof fn frozen_with_less_room(freeze: Freeze, line: Line, index: Int) {
  require 0 <= index < line.end.slots.size
  require line.end.slots[index].freeze == freeze and happened(freeze, line, index)

  spec slot = line.end.slots[index]
  claim if slot.goes_past(freeze.pot) { slot.room() < line.amount }
  claim if line.slack > 0 {
    line.amount + slot.box.preferred_width() <= line.end.container
  }

  prove not line.before(freeze.round - 1).slots[index].is_frozen()
  prove slot.weight() <= freeze.pot.weight
  prove if slot.goes_past(freeze.pot) { slot.room() < freeze.pot.pixels }
  if line.slack > 0 { leaves_its_own_width(line.start.slots, index) }
}

proof fn leaves_its_own_width(slots: [Slot], index: Int) {
  require 0 <= index < slots.size and every slot in slots { slot.mode == :growing }
  claim slots.sum(width_of) - slots.sum(moved_pixels) >= slots[index].width() - slots[index].moved
}

// Follows a freeze up through the rows, to the round that made it.
proof fn trace_back(freeze: Freeze, line: Line, index: Int, done: Int) {
  require 0 <= index < line.end.slots.size and 0 <= done <= line.rounds.size
  require line.before(done).slots[index].freeze == freeze
  claim 1 <= freeze.round <= done
  claim is_pot_of(freeze.pot, line.before(freeze.round - 1).slots, line.amount)
  claim every at in 0..done {
    line.rounds[at].slots[index].is_frozen() == (at + 1 >= freeze.round)
  }

  if done > 0 {
    if line.before(done - 1).slots[index].is_frozen() {
      trace_back(freeze, line, index, done - 1)
    } else {
      never_thaws(line, index, done - 1)
    }
  }
}

proof fn never_thaws(line: Line, index: Int, done: Int) {
  require 0 <= index < line.end.slots.size and 0 <= done <= line.rounds.size
  require not line.before(done).slots[index].is_frozen()
  claim every at in 0..done { not line.rounds[at].slots[index].is_frozen() }

  if done > 0 { never_thaws(line, index, done - 1) }
}
