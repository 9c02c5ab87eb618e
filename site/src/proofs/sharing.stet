// Why no box ever has to thaw. A pot's rate is its pixels over its weight. Rates can rise and fall
// from round to round, but they close in: each is at least `low`, the last at which a box froze for
// going past a limit, and at most `high`, the last at which one froze for falling short.
part of sharing

// What a box would have moved at this rate, times the rate's weight, if only one limit counted.
spec fn topped_up(slot: Slot, rate: Pot) -> Int {
  if slot.is_frozen() { return slot.moved * rate.weight }
  max(slot.head_start() * rate.weight, rate.pixels * slot.weight())
}

spec fn capped_off(slot: Slot, rate: Pot) -> Int {
  if slot.is_frozen() { return slot.moved * rate.weight }
  min(slot.room() * rate.weight, rate.pixels * slot.weight())
}

spec fn is_pinned(slot: Slot, low: Pot, high: Pot) -> Bool {
  freeze = slot.freeze else return true
  if slot.falls_short(freeze.pot) {
    slot.moved == slot.head_start() and slot.falls_short(high)
  } else {
    slot.moved == slot.room() and slot.goes_past(freeze.pot) and slot.goes_past(low)
  }
}

spec fn is_within_share(slot: Slot, pot: Pot) -> Bool {
  slot.is_frozen() or slot.moved * pot.weight <= pot.pixels * slot.weight()
}

// Without a head start the rate only rises, so there's always more to hand out.
spec fn is_rising(slots: [Slot], amount: Int, low: Pot) -> Bool {
  (amount == 0 or slots.sum(slot => topped_up(slot, low)) < amount * low.weight)
    and every slot in slots { is_within_share(slot, low) }
}

spec fn is_bounded(slots: [Slot], amount: Int, low: Pot, high: Pot) -> Bool {
  opaque

  low.weight > 0
    and slots.sum(slot => topped_up(slot, low)) <= amount * low.weight
    and slots.sum(slot => capped_off(slot, high)) >= amount * high.weight
    and every slot in slots { is_pinned(slot, low, high) }
    and (has_head_start(slots) or is_rising(slots, amount, low))
}

spec fn is_offered(before: [Slot], after: [Slot], freeze: Freeze, balance: Int) -> Bool {
  after.size == before.size
    and every i, slot in after { slot == offered(before[i], freeze, balance) }
}

proof fn bounded_at_first(start: [Slot], amount: Int, low: Pot, high: Pot) {
  require every slot in start { slot.moved == slot.head_start() and not slot.is_frozen() }
  require start.sum(moved_pixels) <= amount
  require low.pixels == 0 and low.weight == 1 and high.pixels == 0 and high.weight == 0
  claim is_bounded(start, amount, low, high)
}

proof fn sums_at_rate(slots: [Slot], rate: Pot) {
  spec unlimited = slots.sum(frozen_pixels) * rate.weight + rate.pixels * slots.sum(free_weight)
  claim slots.sum(slot => capped_off(slot, rate)) <= unlimited
  claim unlimited <= slots.sum(slot => topped_up(slot, rate))

  if slots.size > 0 { sums_at_rate(slots[..slots.size - 1], rate) }
}

proof fn frozen_fit(slots: [Slot], amount: Int, low: Pot, high: Pot) {
  require is_bounded(slots, amount, low, high)
  claim 0 <= slots.sum(frozen_pixels) <= amount

  sums_at_rate(slots, low)
}

proof fn within_bounds(slots: [Slot], amount: Int, pot: Pot, low: Pot, high: Pot) {
  require is_bounded(slots, amount, low, high) and is_pot_of(pot, slots, amount)
  claim every slot in slots { is_on_course(slot, pot) }
  claim has_head_start(slots) or every slot in slots { is_within_share(slot, pot) }
  claim has_head_start(slots) or amount == 0 or pot.pixels > 0

  sums_at_rate(slots, low)
  sums_at_rate(slots, high)

  // This round's rate lies between the two bounds.
  prove low.pixels * pot.weight <= pot.pixels * low.weight
  prove pot.pixels * high.weight <= high.pixels * pot.weight
}

proof fn freezes_a_box(before: [Slot], after: [Slot], freeze: Freeze, balance: Int) {
  require is_offered(before, after, freeze, balance) and freeze.pot.weight > 0
  require balance == before.sum(slot => correction(slot, freeze.pot))
  require any slot in before { is_stopped(slot, freeze.pot) }
  claim 0 <= after.sum(free_weight) < before.sum(free_weight)

  if_none_freezes(before, after, freeze, balance)
}

// If no box froze, the corrections would lean against the balance, though it's their sum.
proof fn if_none_freezes(before: [Slot], after: [Slot], freeze: Freeze, balance: Int) {
  require is_offered(before, after, freeze, balance) and freeze.pot.weight > 0

  spec lean = before.sum(slot => correction(slot, freeze.pot))
  spec is_same = after.sum(free_weight) == before.sum(free_weight)
  claim 0 <= after.sum(free_weight) <= before.sum(free_weight)
  claim if is_same and balance > 0 { lean <= 0 }
  claim if is_same and balance < 0 { lean >= 0 }
  claim if is_same and balance == 0 {
    every slot in before { not is_stopped(slot, freeze.pot) }
  }

  if before.size > 0 {
    spec last = before.size - 1
    if_one_stays(before[last], after[last], freeze, balance)
    if_none_freezes(before[..last], after[..last], freeze, balance)
  }
}

proof fn if_one_stays(before: Slot, after: Slot, freeze: Freeze, balance: Int) {
  require freeze.pot.weight > 0 and after == offered(before, freeze, balance)

  spec is_same = free_weight(after) == free_weight(before)
  claim 0 <= free_weight(after) <= free_weight(before)
  claim if is_same and balance > 0 { correction(before, freeze.pot) <= 0 }
  claim if is_same and balance < 0 { correction(before, freeze.pot) >= 0 }
  claim if is_same and balance == 0 { not is_stopped(before, freeze.pot) }
}

proof fn follows_the_rules(
  before: [Slot],
  after: [Slot],
  amount: Int,
  freeze: Freeze,
  balance: Int,
  low: Pot,
  high: Pot,
) {
  require is_offered(before, after, freeze, balance)
  require balance == before.sum(slot => correction(slot, freeze.pot))
  require is_bounded(before, amount, low, high) and is_pot_of(freeze.pot, before, amount)
  require any slot in before { is_stopped(slot, freeze.pot) }
  claim freeze.pot.weight > 0
  claim are_same_boxes(after, before)
  claim is_round(freeze.round, before, after, amount)

  spec pot = freeze.pot
  within_bounds(before, amount, pot, low, high)
  prove pot.weight > 0
  prove balance
    == before.sum(slot => short_by(slot, pot.pixels, pot.weight))
      - before.sum(slot => past_by(slot, pot.pixels, pot.weight))
  prove every i, slot in after {
    is_turn(freeze.round, before[i], slot, pot.pixels, pot.weight, balance)
  }
}

proof fn last_follows_the_rules(number: Int, before: [Slot], after: [Slot], amount: Int, pot: Pot) {
  require is_pot_of(pot, before, amount) and pot.weight > 0
  require every slot in before { is_on_course(slot, pot) and not is_stopped(slot, pot) }
  require has_head_start(before) or every slot in before { is_within_share(slot, pot) }
  require after.size == before.size
  require every i, slot in after { rounding.differs_only_in_size(slot, before[i]) }
  require every slot in after { slot.is_frozen() or slot.has_share_of(pot) }
  claim is_round(number, before, after, amount)
  claim after == before or is_needed(before, after, true)
  claim every slot in after { is_settled(slot, pot) }
}

proof fn stays_bounded(
  before: [Slot],
  after: [Slot],
  amount: Int,
  freeze: Freeze,
  balance: Int,
  low: Pot,
  high: Pot,
  next_low: Pot,
  next_high: Pot,
) {
  require is_offered(before, after, freeze, balance)
  require balance == before.sum(slot => correction(slot, freeze.pot))
  require is_bounded(before, amount, low, high) and is_pot_of(freeze.pot, before, amount)
  require freeze.pot.weight > 0 and any slot in before { is_stopped(slot, freeze.pot) }
  require next_low == (if balance <= 0 { freeze.pot } else { low })
  require next_high == (if balance >= 0 { freeze.pot } else { high })
  claim is_bounded(after, amount, next_low, next_high)

  within_bounds(before, amount, freeze.pot, low, high)
  sums_after_round(before, after, freeze, balance, low, high)
  prove after.sum(slot => topped_up(slot, next_low)) <= amount * next_low.weight
  prove after.sum(slot => capped_off(slot, next_high)) >= amount * next_high.weight
  prove every slot in after { is_pinned(slot, next_low, next_high) }
  prove has_head_start(before) or balance < 0
  prove has_head_start(before) or is_rising(after, amount, next_low)
}

// The side that freezes takes this round's rate as its bound, and the other side's still holds.
proof fn sums_after_round(
  before: [Slot],
  after: [Slot],
  freeze: Freeze,
  balance: Int,
  low: Pot,
  high: Pot,
) {
  require is_offered(before, after, freeze, balance) and freeze.pot.weight > 0

  spec pot = freeze.pot
  spec limited = before.sum(frozen_pixels) * pot.weight
    + pot.pixels * before.sum(free_weight)
    + before.sum(slot => correction(slot, pot))
  claim if balance <= 0 {
    after.sum(slot => topped_up(slot, pot)) == limited
  } else {
    after.sum(slot => topped_up(slot, low)) <= before.sum(slot => topped_up(slot, low))
  }

  claim if balance >= 0 {
    after.sum(slot => capped_off(slot, pot)) == limited
  } else {
    after.sum(slot => capped_off(slot, high)) >= before.sum(slot => capped_off(slot, high))
  }

  if before.size > 0 {
    one_offer(before[before.size - 1], after[after.size - 1], freeze, balance, low, high)
    sums_after_round(before[..before.size - 1], after[..after.size - 1], freeze, balance, low, high)
  }
}

// One box's part in those sums.
proof fn one_offer(before: Slot, after: Slot, freeze: Freeze, balance: Int, low: Pot, high: Pot) {
  require freeze.pot.weight > 0 and after == offered(before, freeze, balance)

  spec pot = freeze.pot
  spec limited =
    frozen_pixels(before) * pot.weight + pot.pixels * free_weight(before) + correction(before, pot)
  claim if balance <= 0 {
    topped_up(after, pot) == limited
  } else {
    topped_up(after, low) <= topped_up(before, low)
  }

  claim if balance >= 0 {
    capped_off(after, pot) == limited
  } else {
    capped_off(after, high) >= capped_off(before, high)
  }
}
