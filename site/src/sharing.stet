// Hands out spare or missing space, round by round.
import ./rounding { is_rounded_fairly, rounded_down, share_exactly }
import ./slot {
  Freeze, Pot, Slot, Total, free_weight, frozen_pixels, is_pot_of, largest_total, moved_pixels,
  pot_of,
}

// `rounds` has the slots as each round left them. `slots` is how they ended, and `pot` is what the
// unfrozen ones shared in the end.
pub data Sharing { rounds: List<List<Slot>>, slots: List<Slot>, pot: Pot }

pub fn share(start: [Slot], amount: Total) -> Sharing {
  proved require every slot in start { slot.moved == 0 and not slot.is_frozen() }
  require start.sum(free_weight) <= largest_total
  claim terminates
  claim never panics
  claim are_same_boxes(result.slots, start)
  claim every round in result.rounds { are_same_boxes(round, start) }
  claim every at, round in result.rounds {
    is_round(at + 1, if at == 0 { start } else { result.rounds[at - 1] }, round, amount)
  }

  claim every at, round in result.rounds {
    is_needed(
      if at == 0 { start } else { result.rounds[at - 1] },
      round,
      at + 1 == result.rounds.size,
    )
  }

  claim result.slots == (result.rounds.last() else start)
  claim is_pot_of(result.pot, result.slots, amount)
  claim every slot in result.slots { is_settled(slot, result.pot) }
  claim is_rounded_fairly(result.slots, result.pot)
  claim result.slots.sum(moved_pixels) <= amount
  claim result.slots.sum(moved_pixels) == amount or result.pot.weight == 0

  var rounds = List<List<Slot>>(), slots: List<Slot> = start, pot = pot_of(start, amount)
  while slots.any(slot => must_freeze(slot, pot)) {
    invariant are_same_boxes(slots, start)
    invariant every round in rounds { are_same_boxes(round, start) }
    invariant every at, round in rounds {
      is_round(at + 1, if at == 0 { start } else { rounds[at - 1] }, round, amount)
    }

    invariant every at, round in rounds {
      is_needed(if at == 0 { start } else { rounds[at - 1] }, round, false)
    }

    invariant slots.sum(moved_pixels) < amount or amount == 0
    invariant slots == (rounds.last() else start)
    invariant is_pot_of(pot, slots, amount)
    invariant every slot in slots { is_on_course(slot, pot) }
    invariant every slot in slots { is_within_share(slot, pot) }
    invariant amount > 0 or rounds.is_empty()
    decreases pot.weight

    (slots, pot) = freezing_round(slots, amount, Freeze { round: rounds.size + 1, pot })
    rounds.push(slots)
  }

  if amount > 0 and pot.weight > 0 {
    spec before = slots
    slots = share_exactly(slots, amount, pot)

    // Stating this here keeps the proof quick.
    prove every i, slot in slots {
      is_turn(rounds.size + 1, before[i], slot, pot.pixels, pot.weight)
    }

    rounds.push(slots)
  }

  Sharing { rounds, slots, pot }
}

fn must_freeze(slot: Slot, pot: Pot) -> Bool { not slot.is_frozen() and slot.would_break(pot) }

// A round in which at least one box meets its limit. It also gives the next round's pot.
fn freezing_round(slots: [Slot], amount: Total, freeze: Freeze) -> (List<Slot>, Pot) {
  proved require is_pot_of(freeze.pot, slots, amount)
  proved require every slot in slots { is_on_course(slot, freeze.pot) }
  proved require every slot in slots { is_within_share(slot, freeze.pot) }
  proved require any slot in slots { must_freeze(slot, freeze.pot) }
  claim never panics
  claim are_same_boxes(result.0, slots)
  claim is_round(freeze.round, slots, result.0, amount)
  claim is_pot_of(result.1, result.0, amount)
  claim result.0.sum(moved_pixels) < amount
  claim result.1.weight < freeze.pot.weight
  claim every slot in result.0 { is_on_course(slot, result.1) }
  claim every slot in result.0 { is_within_share(slot, result.1) }

  after = slots.map(slot => offered(slot, freeze))
  proof frozen_take_less(slots, after, freeze)
  prove 0 <= after.sum(free_weight) <= freeze.pot.weight
  prove freeze.pot.weight > 0
  prove 0 <= after.sum(frozen_pixels) <= amount
  next = pot_of(after, amount)
  prove next.pixels * freeze.pot.weight > freeze.pot.pixels * next.weight
  prove every slot in after {
    if slot.would_break(freeze.pot) { slot.would_break(next) }
  } by {
    still_too_much(slot, freeze.pot, next)
  }

  prove every slot in after { is_within_share(slot, next) } by {
    still_within_share(slot, freeze.pot, next)
  }

  proof leaves_some_over(slots, after, amount, freeze)
  (after, next)
}

// The others take just the whole pixels of their shares, so that no later round takes one back.
fn offered(slot: Slot, freeze: Freeze) -> Slot {
  if must_freeze(slot, freeze.pot) { return Slot { ..slot, moved: slot.room(), freeze } }
  rounded_down(slot, freeze.pot)
}

pub spec fn are_same_boxes(after: [Slot], before: [Slot]) -> Bool {
  after.size == before.size
    and every i, slot in after { slot.box == before[i].box and slot.mode == before[i].mode }
}

// In each round, the boxes that haven't frozen share all that the frozen ones have left.
pub spec fn is_round(number: Int, before: [Slot], after: [Slot], amount: Int) -> Bool {
  (pixels, weight) = (amount - before.sum(frozen_pixels), before.sum(free_weight))
  after.size == before.size
    and every i, slot in after { is_turn(number, before[i], slot, pixels, weight) }
}

// A round takes a box out of the sharing, or else it's the last, and moves at least a pixel.
pub spec fn is_needed(before: [Slot], after: [Slot], is_last: Bool) -> Bool {
  after.sum(free_weight) < before.sum(free_weight)
    or (is_last and after.sum(moved_pixels) > before.sum(moved_pixels))
}

// A box freezes in the first round whose share is too much for it, and records that round's pot.
// Until then it has its share, and never gives back a pixel that it has moved.
spec fn is_turn(number: Int, before: Slot, after: Slot, pixels: Int, weight: Int) -> Bool {
  if before.is_frozen() { return after == before }
  offer = pixels * before.weight()
  match after.freeze {
    some(freeze) => offer > before.room() * weight
      and after.moved == before.room()
      and freeze.round == number
      and freeze.pot.pixels == pixels
      and freeze.pot.weight == weight
    none => offer <= before.room() * weight
      and after.moved >= before.moved
      and (after.moved - 1) * weight < offer < (after.moved + 1) * weight
  }
}

// A frozen box is at its limit. Its share was too much when it froze, and still would be.
spec fn is_on_course(slot: Slot, pot: Pot) -> Bool {
  match slot.freeze {
    some(freeze) =>
      slot.moved == slot.room() and slot.would_break(freeze.pot) and slot.would_break(pot)
    none => slot.weight() > 0 or slot.moved == 0
  }
}

spec fn is_within_share(slot: Slot, pot: Pot) -> Bool {
  slot.is_frozen() or slot.moved * pot.weight <= pot.pixels * slot.weight()
}

// In the end, each of the others also has its share, and that's within its limit.
pub spec fn is_settled(slot: Slot, pot: Pot) -> Bool {
  is_on_course(slot, pot)
    and (free_weight(slot) == 0 or (slot.has_share_of(pot) and not slot.would_break(pot)))
}

// The boxes that freeze in a round take less than their shares, so each round's rate is higher.
proof fn frozen_take_less(before: [Slot], after: [Slot], freeze: Freeze) {
  require after.size == before.size
  require every i, slot in after { slot == offered(before[i], freeze) }

  spec taken = after.sum(frozen_pixels) - before.sum(frozen_pixels)
  spec weight = before.sum(free_weight) - after.sum(free_weight)
  claim taken * freeze.pot.weight + before.count(slot => must_freeze(slot, freeze.pot))
    <= weight * freeze.pot.pixels

  if before.size > 0 {
    frozen_take_less(before[..before.size - 1], after[..after.size - 1], freeze)
  }
}

// So a round in which a box freezes leaves at least a pixel for the next.
proof fn leaves_some_over(before: [Slot], after: [Slot], amount: Int, freeze: Freeze) {
  require after.size == before.size
  require every i, slot in after { slot == offered(before[i], freeze) }
  require is_pot_of(freeze.pot, before, amount) and freeze.pot.weight > 0
  require any slot in before { must_freeze(slot, freeze.pot) }
  claim after.sum(moved_pixels) < amount

  all_take_less(before, after, freeze)
}

proof fn all_take_less(before: [Slot], after: [Slot], freeze: Freeze) {
  require after.size == before.size and freeze.pot.weight > 0
  require every i, slot in after { slot == offered(before[i], freeze) }

  spec taken = after.sum(moved_pixels) - before.sum(frozen_pixels)
  claim taken * freeze.pot.weight + before.count(slot => must_freeze(slot, freeze.pot))
    <= before.sum(free_weight) * freeze.pot.pixels

  if before.size > 0 {
    all_take_less(before[..before.size - 1], after[..after.size - 1], freeze)
  }
}

proof fn still_too_much(slot: Slot, pot: Pot, next: Pot) {
  require next.pixels * pot.weight > pot.pixels * next.weight
  claim if slot.would_break(pot) { slot.would_break(next) }
}

proof fn still_within_share(slot: Slot, pot: Pot, next: Pot) {
  require next.pixels * pot.weight > pot.pixels * next.weight
  claim if is_within_share(slot, pot) { is_within_share(slot, next) }
}
