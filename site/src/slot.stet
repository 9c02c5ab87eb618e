// One box's part in the sharing: what it has been given so far, and whether it has frozen.
import ./box { Box, Pixels }

pub type Mode = growing | shrinking

// A sum over the boxes of a row. Six boxes come nowhere near this bound, which only shows that the
// products of such sums can't overflow.
pub const largest_total = 1_000_000
pub type Total = Int where 0 <= it <= largest_total

// The pixels that are being shared in one round, and the total weight of the boxes that share them.
pub data Pot { pixels: Total, weight: Total }

// When a box froze, and the pot whose share was too much for it.
pub data Freeze { round: Int, pot: Pot }

// `moved` is how far the box has gone from its preferred width. Counting that way lets growing and
// shrinking use the same rules.
pub data Slot { box: Box, mode: Mode, moved: Pixels = 0, freeze: Freeze? = none }
  where moved <= room_of(box, mode)

fn room_of(box: Box, mode: Mode) -> Pixels {
  match mode {
    :growing => box.maximum - box.preferred
    :shrinking => box.preferred - box.minimum
  }
}

// How far the box can move before it meets its limit.
pub fn Slot.room(self) -> Pixels { room_of(@box, @mode) }

// As in CSS, a wider box gives up more, though it doesn't gain more.
pub fn Slot.weight(self) -> Int {
  match @mode {
    :growing => @box.appetite
    :shrinking => @box.give * @box.preferred
  }
}

pub fn Slot.width(self) -> Pixels {
  claim @box.minimum <= result <= @box.maximum

  match @mode {
    :growing => @box.preferred + @moved
    :shrinking => @box.preferred - @moved
  }
}

pub fn Slot.is_frozen(self) -> Bool { @freeze is not none }

// Shares are compared as exact fractions, so rounding never decides who freezes.
pub fn Slot.would_break(self, pot: Pot) -> Bool { pot.pixels * @weight() > @room() * pot.weight }

// Whether the box has its exact share of the pot, rounded one way or the other.
pub fn Slot.has_share_of(self, pot: Pot) -> Bool {
  (@moved - 1) * pot.weight < pot.pixels * @weight() < (@moved + 1) * pot.weight
}

pub fn moved_pixels(slot: Slot) -> Int { slot.moved }

pub fn frozen_pixels(slot: Slot) -> Int {
  if slot.is_frozen() { slot.moved } else { 0 }
}

pub fn free_weight(slot: Slot) -> Int {
  if slot.is_frozen() { 0 } else { slot.weight() }
}

// What's left of `amount` for the boxes that haven't frozen.
pub fn pot_of(slots: [Slot], amount: Int) -> Pot {
  Pot { pixels: amount - slots.sum(frozen_pixels), weight: slots.sum(free_weight) }
}

// The other claims share `is_pot_of`'s helpers with the code, so this says what a pot is in the
// numbers that a reader sees.
pub proof fn pot_in_plain_numbers(pot: Pot, slots: [Slot], amount: Int) {
  require is_pot_of(pot, slots, amount)

  spec free = slots.filter(slot => slot.freeze is none)
  spec frozen = slots.filter(slot => slot.freeze is not none)
  claim pot.pixels == amount - frozen.sum(slot => (slot.width() - slot.box.preferred).abs())
  claim pot.weight == free.sum(slot => if slot.mode == :growing {
    Int(slot.box.appetite)
  } else {
    slot.box.give * slot.box.preferred
  })
}

pub spec fn is_pot_of(pot: Pot, slots: [Slot], amount: Int) -> Bool {
  pot.pixels + slots.sum(frozen_pixels) == amount and pot.weight == slots.sum(free_weight)
}
