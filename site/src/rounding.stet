// Turns exact shares into whole pixels without losing any.
import ./slot { Pot, Slot, free_weight, frozen_pixels, is_pot_of, moved_pixels }

// Every share is rounded down. Each pixel that this leaves over then goes to the box that lost the
// most by it, or to the leftmost of several.
pub fn share_exactly(before: [Slot], amount: Int, pot: Pot) -> List<Slot> {
  proved require is_pot_of(pot, before, amount) and pot.weight > 0
  proved require every slot in before { slot.is_frozen() or not slot.would_break(pot) }
  claim result.sum(moved_pixels) == amount
  claim result.size == before.size
  claim every i, slot in result { differs_only_in_size(slot, before[i]) }
  claim every slot in result { slot.is_frozen() or slot.has_share_of(pot) }
  claim is_pot_of(pot, result, amount)
  claim is_rounded_fairly(result, pot)

  var slots = before.map(slot => rounded_down(slot, pot))
  while slots.sum(moved_pixels) < amount {
    invariant slots.size == before.size
    invariant every i, slot in slots { differs_only_in_size(slot, before[i]) }
    invariant every slot in slots { -pot.weight < owed(slot, pot) < pot.weight }
    invariant slots.sum(slot => owed(slot, pot)) >= 0
    invariant is_rounded_fairly(slots, pot)
    decreases amount - slots.sum(moved_pixels)

    proof total_owed(slots, before, amount, pot)
    neediest = most_owed(slots, pot)
    prove owed(slots[neediest], pot) > 0
    proof has_room(slots[neediest], before[neediest], pot)
    slots[neediest].moved += 1
  }

  proof total_owed(slots, before, amount, pot)
  slots
}

pub fn rounded_down(slot: Slot, pot: Pot) -> Slot {
  if slot.is_frozen() { return slot }
  Slot { ..slot, moved: pot.pixels * slot.weight() / pot.weight }
}

// How far a box is short of its exact share, in fractions of a pixel over the pot's weight.
fn owed(slot: Slot, pot: Pot) -> Int {
  if slot.is_frozen() { 0 } else { pot.pixels * slot.weight() - slot.moved * pot.weight }
}

fn most_owed(slots: [Slot], pot: Pot) -> Int {
  require not slots.is_empty()
  claim 0 <= result < slots.size
  claim every slot in slots { owed(slot, pot) <= owed(slots[result], pot) }
  claim every i in 0..result { owed(slots[i], pot) < owed(slots[result], pot) }

  var best = 0
  for i, slot in slots {
    if owed(slot, pot) > owed(slots[best], pot) { best = i }
  }

  best
}

// A share that's within the limits can be rounded up without breaking them.
proof fn has_room(slot: Slot, before: Slot, pot: Pot) {
  require differs_only_in_size(slot, before) and (before.is_frozen() or not before.would_break(pot))
  require owed(slot, pot) > 0 and pot.weight > 0
  claim slot.moved < slot.room()
}

// Together, the boxes are owed just the pixels that haven't been handed out.
proof fn total_owed(slots: [Slot], before: [Slot], amount: Int, pot: Pot) {
  require slots.size == before.size and is_pot_of(pot, before, amount)
  require every i, slot in slots { differs_only_in_size(slot, before[i]) }
  claim is_pot_of(pot, slots, amount)
  claim slots.sum(slot => owed(slot, pot)) == (amount - slots.sum(moved_pixels)) * pot.weight

  sum_of_owed(slots, pot)
}

proof fn sum_of_owed(slots: [Slot], pot: Pot) {
  claim slots.sum(slot => owed(slot, pot))
    == pot.pixels * slots.sum(free_weight)
      - (slots.sum(moved_pixels) - slots.sum(frozen_pixels)) * pot.weight

  if slots.size > 0 { sum_of_owed(slots[..slots.size - 1], pot) }
}

// A box is only rounded up ahead of another if its fraction is larger, or in a tie, if it's further
// left.
pub spec fn is_rounded_fairly(slots: [Slot], pot: Pot) -> Bool {
  every i, up in slots {
    every j, down in slots {
      if shortfall(up, pot) < 0 <= shortfall(down, pot) {
        fraction = shortfall(up, pot) + pot.weight
        fraction > shortfall(down, pot) or (fraction == shortfall(down, pot) and i < j)
      }
    }
  }
}

// This is kept apart from `owed`, so that one slip can't change both the code and its claim.
spec fn shortfall(slot: Slot, pot: Pot) -> Int {
  if slot.is_frozen() { 0 } else { pot.pixels * slot.weight() - slot.moved * pot.weight }
}

pub spec fn differs_only_in_size(after: Slot, before: Slot) -> Bool {
  (after.box, after.mode, after.freeze) == (before.box, before.mode, before.freeze)
    and (after.moved == before.moved or not before.is_frozen())
}
