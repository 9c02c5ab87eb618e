// One box's part in the sharing: what it has been given so far, and whether it has frozen.
import ./box { Box, Limit, Pixels, widest }

pub type Mode = growing | shrinking | fitting

// A sum over the boxes of a row. Six boxes come nowhere near this bound, which only shows that the
// products of such sums can't overflow.
pub const largest_total = 1_000_000
pub type Total = Int where 0 <= it <= largest_total

// The pixels that are being shared in one round, and the total weight of the boxes that share them.
pub data Pot { pixels: Total, weight: Total }

// When a box froze, and the pot whose share broke its limit.
pub data Freeze { round: Int, pot: Pot }

// `moved` is how far a box that shares has gone from its preferred width. Counting that way lets
// growing and shrinking use the same rules. It's 0 for any other, which keeps its starting width.
pub data Slot { box: Box, mode: Mode, moved: Pixels, freeze: Freeze? = none }
  where head_start_of(box, mode) <= moved <= room_of(box, mode)
    and (freeze is none or takes_part(box, mode))

pub fn Slot.new(box: Box, mode: Mode) -> Slot {
  claim result.width() == box.starting_width()

  Slot { box, mode, moved: head_start_of(box, mode) }
}

fn takes_part(box: Box, mode: Mode) -> Bool {
  preferred = box.preferred_width()
  match mode {
    :growing => box.appetite > 0 and preferred <= box.maximum
    :shrinking => box.give > 0 and preferred > box.padding() and preferred >= box.minimum_width()
    :fitting => false
  }
}

fn head_start_of(box: Box, mode: Mode) -> Pixels {
  if not takes_part(box, mode) { return 0 }
  preferred = box.preferred_width()
  max(if mode == :growing { box.minimum_width() - preferred } else { preferred - box.maximum }, 0)
}

fn room_of(box: Box, mode: Mode) -> Pixels {
  if not takes_part(box, mode) { return 0 }
  preferred = box.preferred_width()
  if mode == :growing { box.maximum - preferred } else { preferred - box.minimum_width() }
}

// How far the box has to move just to come within its limits.
pub fn Slot.head_start(self) -> Pixels { head_start_of(@box, @mode) }

// How far the box can move before it meets the limit that it's heading for.
pub fn Slot.room(self) -> Pixels { room_of(@box, @mode) }

// As in CSS, a wider box gives up more, though it doesn't gain more. Its padding doesn't count.
pub fn Slot.weight(self) -> Int {
  claim 0 <= result <= 5 * widest

  if not takes_part(@box, @mode) { return 0 }
  if @mode == :growing {
    @box.appetite
  } else {
    @box.give * (@box.preferred_width() - @box.padding())
  }
}

pub fn Slot.width(self) -> Pixels {
  claim @box.minimum_width() <= result <= @box.maximum
  claim result >= (@box.minimum else 0)
  claim result >= 2 * @box.side_padding

  if not takes_part(@box, @mode) { return @box.starting_width() }
  if @mode == :growing { @box.preferred_width() + @moved } else { @box.preferred_width() - @moved }
}

// How much of the longest word doesn't fit between the box's padding.
pub fn Slot.spill(self) -> Pixels {
  spec needed = @box.word + 2 * @box.side_padding
  claim if needed > @width() { result == needed - @width() } else { result == 0 }

  // With an auto minimum, a word only spills because the maximum is too small for it.
  claim if @box.minimum is none and result > 0 { @width() == @box.maximum < needed }

  max(@box.word_room() - @width(), 0)
}

pub fn Slot.is_frozen(self) -> Bool { @freeze is not none }

// Shares are compared as exact fractions, so rounding never decides who freezes.
pub fn Slot.goes_past(self, pot: Pot) -> Bool { pot.pixels * @weight() > @room() * pot.weight }

pub fn Slot.falls_short(self, pot: Pot) -> Bool {
  pot.pixels * @weight() < @head_start() * pot.weight
}

pub fn Slot.would_break(self, pot: Pot) -> Bool { @goes_past(pot) or @falls_short(pot) }

pub fn Slot.limit_broken_by(self, pot: Pot) -> Limit? {
  if not @would_break(pot) { return none }
  if @goes_past(pot) == (@mode == :growing) { :maximum } else { @box.lower_limit() }
}

pub fn Slot.frozen_at(self) -> Limit? { @limit_broken_by((try @freeze).pot) }

// Whether a limit decides the box's width when this pot is shared, though the box hasn't frozen.
pub fn Slot.is_held(self, pot: Pot) -> Bool {
  if @weight() == 0 { return @box.starting_limit() is not none }
  not @is_frozen() and @would_break(pot)
}

// Whether the box has its exact share of the pot, rounded one way or the other.
pub fn Slot.has_share_of(self, pot: Pot) -> Bool {
  (@moved - 1) * pot.weight < pot.pixels * @weight() < (@moved + 1) * pot.weight
}

pub fn moved_pixels(slot: Slot) -> Int { slot.moved }

pub fn frozen_pixels(slot: Slot) -> Int {
  if slot.is_frozen() { slot.moved } else { 0 }
}

pub fn free_weight(slot: Slot) -> Int {
  if slot.is_frozen() { 0 } else { slot.weight() }
}

// What's left of `amount` for the boxes that haven't frozen.
pub fn pot_of(slots: [Slot], amount: Int) -> Pot {
  Pot { pixels: amount - slots.sum(frozen_pixels), weight: slots.sum(free_weight) }
}

// The other claims share `is_pot_of`'s helpers with the code, so this says what a pot is in the
// numbers that a reader sees.
pub proof fn pot_in_plain_numbers(pot: Pot, slots: [Slot], amount: Int) {
  require is_pot_of(pot, slots, amount)

  spec free = slots.filter(slot => slot.freeze is none)
  spec frozen = slots.filter(slot => slot.freeze is not none)
  claim pot.pixels == amount - frozen.sum(slot => (slot.width() - slot.box.preferred_width()).abs())
  claim pot.weight == free.sum(slot => match slot.mode {
    :growing if slot.box.preferred_width() <= slot.box.maximum => Int(slot.box.appetite)
    :shrinking if slot.box.preferred_width() >= slot.box.minimum_width() =>
      slot.box.give * (slot.box.preferred_width() - 2 * slot.box.side_padding)
    else => 0
  })
}

pub spec fn is_pot_of(pot: Pot, slots: [Slot], amount: Int) -> Bool {
  pot.pixels + slots.sum(frozen_pixels) == amount and pot.weight == slots.sum(free_weight)
}
