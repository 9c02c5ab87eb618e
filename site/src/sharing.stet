// Hands out spare or missing space, round by round.
import ./box { widest }
import ./rounding { is_rounded_fairly, rounded_down, share_exactly }
import ./slot {
  Freeze, Pot, Slot, Total, free_weight, frozen_pixels, is_pot_of, largest_total, moved_pixels,
  pot_of,
}

part proofs/sharing

// `rounds` has the slots as each round left them. `slots` is how they ended, and `pot` is what the
// unfrozen ones shared in the end.
pub data Sharing { rounds: List<List<Slot>>, slots: List<Slot>, pot: Pot }

// `amount` is counted from the preferred widths, so it includes any head starts.
pub fn share(start: [Slot], amount: Total) -> Sharing {
  proved require every slot in start { slot.moved == slot.head_start() and not slot.is_frozen() }
  proved require start.sum(moved_pixels) <= amount
  require start.size <= largest_total and start.sum(free_weight) <= largest_total
  claim terminates
  claim never panics
  claim are_same_boxes(result.slots, start)
  claim every round in result.rounds { are_same_boxes(round, start) }
  claim every at, round in result.rounds {
    is_round(at + 1, if at == 0 { start } else { result.rounds[at - 1] }, round, amount)
  }

  claim every at, round in result.rounds {
    is_needed(
      if at == 0 { start } else { result.rounds[at - 1] },
      round,
      at + 1 == result.rounds.size,
    )
  }

  claim result.slots == (result.rounds.last() else start)
  claim is_pot_of(result.pot, result.slots, amount)
  claim every slot in result.slots { is_settled(slot, result.pot) }
  claim is_rounded_fairly(result.slots, result.pot)
  claim result.slots.sum(moved_pixels) <= amount
  claim result.slots.sum(moved_pixels) == amount or result.pot.weight == 0
  claim result.pot.pixels > 0 or amount == 0 or has_head_start(start)

  var rounds = List<List<Slot>>(), slots: List<Slot> = start, pot = pot_of(start, amount)

  // These bound every later round's rate (proofs/sharing.stet).
  spec var low = Pot { pixels: 0, weight: 1 }
  spec var high = Pot { pixels: 0, weight: 0 }
  proof bounded_at_first(start, amount, low, high)
  while slots.any(slot => is_stopped(slot, pot)) {
    invariant are_same_boxes(slots, start)
    invariant every round in rounds { are_same_boxes(round, start) }
    invariant every at, round in rounds {
      is_round(at + 1, if at == 0 { start } else { rounds[at - 1] }, round, amount)
    }

    invariant every at, round in rounds {
      is_needed(if at == 0 { start } else { rounds[at - 1] }, round, false)
    }

    invariant slots == (rounds.last() else start)
    invariant is_pot_of(pot, slots, amount)
    invariant is_bounded(slots, amount, low, high)
    decreases pot.weight

    prove every slot in slots { 0 <= free_weight(slot) <= pot.weight }
    proof within_bounds(slots, amount, pot, low, high)
    prove pot.weight > 0
    prove every slot in slots {
      -5 * widest * largest_total <= correction(slot, pot) <= 5 * widest * largest_total
    }

    freeze = Freeze { round: rounds.size + 1, pot }
    balance = slots.sum(slot => correction(slot, pot))
    after = slots.map(slot => offered(slot, freeze, balance))
    proof follows_the_rules(slots, after, amount, freeze, balance, low, high)
    proof freezes_a_box(slots, after, freeze, balance)
    spec next_low = if balance <= 0 { pot } else { low }
    spec next_high = if balance >= 0 { pot } else { high }
    proof stays_bounded(slots, after, amount, freeze, balance, low, high, next_low, next_high)
    spec low = next_low
    spec high = next_high
    proof frozen_fit(after, amount, low, high)
    (slots, pot) = (after, pot_of(after, amount))
    rounds.push(slots)
  }

  proof within_bounds(slots, amount, pot, low, high)
  if pot.weight > 0 {
    shared = share_exactly(slots, amount, pot)
    proof last_follows_the_rules(rounds.size + 1, slots, shared, amount, pot)

    // After a tie, the others may have their shares already.
    if shared != slots { rounds.push(shared) }
    slots = shared
  }

  Sharing { rounds, slots, pot }
}

fn is_stopped(slot: Slot, pot: Pot) -> Bool { not slot.is_frozen() and slot.would_break(pot) }

// What a limit adds to a box's share or takes off it, in fractions of a pixel over the pot's
// weight.
fn correction(slot: Slot, pot: Pot) -> Int {
  claim never panics
  claim -5 * widest * largest_total <= result <= 5 * widest * largest_total

  if slot.is_frozen() { return 0 }
  offer = pot.pixels * slot.weight()
  offer.clamp(slot.head_start() * pot.weight, slot.room() * pot.weight) - offer
}

// The next round's shares will be smaller if the limits added more than they took off, and larger
// if they added less. A box that this might bring within its limits is only held, and not frozen.
// The others take just the whole pixels of their shares, so that rounding never takes one back.
fn offered(slot: Slot, freeze: Freeze, balance: Int) -> Slot {
  if not is_stopped(slot, freeze.pot) { return rounded_down(slot, freeze.pot) }
  if slot.falls_short(freeze.pot) {
    Slot { ..slot, moved: slot.head_start(), freeze: if balance >= 0 { freeze } else { none } }
  } else {
    Slot { ..slot, moved: slot.room(), freeze: if balance <= 0 { freeze } else { none } }
  }
}

pub spec fn are_same_boxes(after: [Slot], before: [Slot]) -> Bool {
  after.size == before.size
    and every i, slot in after { slot.box == before[i].box and slot.mode == before[i].mode }
}

// A box only has one if it prefers a width outside its limits, and moves toward them.
pub spec fn has_head_start(slots: [Slot]) -> Bool {
  any slot in slots { slot.head_start() > 0 }
}

// In each round, the boxes that haven't frozen share all that the frozen ones have left. Unless one
// has a head start, no box gives back a pixel that it has moved.
pub spec fn is_round(number: Int, before: [Slot], after: [Slot], amount: Int) -> Bool {
  (pixels, weight) = (amount - before.sum(frozen_pixels), before.sum(free_weight))
  short = before.sum(slot => short_by(slot, pixels, weight))
  past = before.sum(slot => past_by(slot, pixels, weight))
  after.size == before.size
    and every i, slot in after {
      is_turn(number, before[i], slot, pixels, weight, short - past)
    }
    and (has_head_start(before) or every i, slot in after { slot.moved >= before[i].moved })
}

spec fn short_by(slot: Slot, pixels: Int, weight: Int) -> Int {
  if slot.is_frozen() { 0 } else { max(slot.head_start() * weight - pixels * slot.weight(), 0) }
}

spec fn past_by(slot: Slot, pixels: Int, weight: Int) -> Int {
  if slot.is_frozen() { 0 } else { max(pixels * slot.weight() - slot.room() * weight, 0) }
}

// A round takes a box out of the sharing, or else it's the last, and moves at least a pixel.
pub spec fn is_needed(before: [Slot], after: [Slot], is_last: Bool) -> Bool {
  after.sum(free_weight) < before.sum(free_weight)
    or (is_last
      and after.size == before.size
      and any i, slot in after { slot.moved != before[i].moved })
}

// A box has its share, or stops at the limit that its share would break. It freezes there in the
// first round in which its side is at least as large as the other, and records that round's pot.
// Its share of every later round would break the same limit.
spec fn is_turn(
  number: Int,
  before: Slot,
  after: Slot,
  pixels: Int,
  weight: Int,
  balance: Int,
) -> Bool {
  offer = pixels * before.weight()
  (is_short, is_past) = (offer < before.head_start() * weight, offer > before.room() * weight)
  if before.freeze is some(earlier) {
    return after == before and (if before.falls_short(earlier.pot) { is_short } else { is_past })
  }

  has_its_width = if is_short {
    after.moved == before.head_start()
  } else if is_past {
    after.moved == before.room()
  } else {
    (after.moved - 1) * weight < offer < (after.moved + 1) * weight
  }

  must_freeze = (is_short and balance >= 0) or (is_past and balance <= 0)
  has_its_width and match after.freeze {
    some(freeze) => must_freeze
      and freeze.round == number
      and freeze.pot.pixels == pixels
      and freeze.pot.weight == weight
    none => not must_freeze
  }
}

// A frozen box is at a limit. Its share broke that limit when it froze, and still would, unless a
// tie has left no pixels and no boxes to share them.
spec fn is_on_course(slot: Slot, pot: Pot) -> Bool {
  freeze = slot.freeze else return true
  is_empty = pot.pixels == 0 and pot.weight == 0
  if slot.falls_short(freeze.pot) {
    slot.moved == slot.head_start() and (slot.falls_short(pot) or is_empty)
  } else {
    slot.moved == slot.room() and slot.goes_past(freeze.pot) and (slot.goes_past(pot) or is_empty)
  }
}

// In the end, each of the others also has its share, and that's within its limits.
pub spec fn is_settled(slot: Slot, pot: Pot) -> Bool {
  is_on_course(slot, pot)
    and (free_weight(slot) == 0 or (slot.has_share_of(pot) and not slot.would_break(pot)))
}
