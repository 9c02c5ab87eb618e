// Lays out one line of boxes. The page's rules are the claims on `Line`.
import ./box { Box, Kind }
import ./rounding { is_rounded_fairly }
import ./row { Container, Gap, Row, width_of }
import ./sharing { are_same_boxes, has_head_start, is_needed, is_round, is_settled, share }
import ./slot { Mode, Pot, Slot, free_weight, frozen_pixels, is_pot_of, moved_pixels }

// `slack` is the room that the starting widths leave, and is negative if they don't fit. `amount`
// is the spare or missing space as the boxes that share it count it, from their preferred widths.
pub type Line {
  pub readonly slack: Int,
  pub readonly amount: Int,
  pub readonly start: Row,
  pub readonly rounds: List<Row>,
  pub readonly end: Row,
  pub readonly pot: Pot,
}
  // Every pixel is accounted for.
  claim @end.slots.sum(width_of) + @end.gaps() + @end.spare() - @end.overflow() == @end.container
  // Space is only left over if no box can take it, and only overflows if no box can give it.
  claim @end.spare() == 0
    or every slot in @end.slots { slot.box.appetite == 0 or slot.width() == slot.box.maximum }
  claim @end.overflow() == 0 or every slot in @end.slots {
    slot.box.give == 0 or slot.width() == slot.box.minimum_width()
  }
  // Each box is frozen at a limit that its share would break, or has its share of the rest.
  claim is_pot_of(@pot, @end.slots, @amount)
  claim @pot.pixels > 0 or @slack == 0 or has_head_start(@start.slots)
  claim every slot in @end.slots { slot.mode == mode_for(@slack) and is_settled(slot, @pot) }
  // The odd pixels go to the largest fractions.
  claim is_rounded_fairly(@end.slots, @pot)
  // Sharing never overshoots.
  claim if @slack >= 0 { @end.overflow() == 0 } else { @end.spare() == 0 }
  // Every row that's drawn has the same boxes, gap and container.
  claim is_same_row(@start, @end) and every row in @rounds { is_same_row(row, @end) }
  // They begin at the starting widths, which leave just the slack, and they finish at `end`.
  claim every slot in @start.slots {
    slot.width() == slot.box.starting_width() and not slot.is_frozen()
  }
  claim @start.spare() - @start.overflow() == @slack
  claim @amount == @slack.abs() + @start.slots.sum(moved_pixels)
  claim @end == (@rounds.last() else @start)
  // Each follows from the one above it by a round of sharing.
  claim every at, row in @rounds { is_round(at + 1, @before(at).slots, row.slots, @amount) }
  // No round is idle, and there's only another if a box has just frozen.
  claim every at, row in @rounds {
    is_needed(@before(at).slots, row.slots, at + 1 == @rounds.size)
  }

spec fn is_same_row(row: Row, other: Row) -> Bool {
  are_same_boxes(row.slots, other.slots)
    and row.gap == other.gap
    and row.container == other.container
}

fn mode_for(slack: Int) -> Mode {
  if slack < 0 { :shrinking } else if slack > 0 { :growing } else { :fitting }
}

pub fn Line.mode(self) -> Mode { mode_for(@slack) }

// How far the boxes that share have moved before round 1, just to come within their limits. It's 0
// unless one of them prefers a width outside those.
pub fn Line.head_start(self) -> Int { @amount - @slack.abs() }

// The row as a round finds it, counting rounds from 0.
pub fn Line.before(self, round: Int) -> Row {
  require 0 <= round <= @rounds.size
  claim never panics

  if round == 0 { @start } else { @rounds[round - 1] }
}

// The pixels that one of the line's rows has handed out, or cut, beyond what there was to share.
pub fn Line.too_much(self, row: Row) -> Int {
  if @mode() == :growing { row.overflow() } else { row.spare() }
}

pub fn Line.boxes(self) -> List<Box> { @end.slots.map(slot => slot.box) }

pub fn Line.index_of(self, kind: Kind) -> Int? {
  claim match result {
    some(index) => 0 <= index < @end.slots.size and @end.slots[index].box.kind == kind
    none => every slot in @end.slots { slot.box.kind != kind }
  }

  @end.slots.find_where(slot => slot.box.kind == kind)
}

fn starting_width_of(box: Box) -> Int { box.starting_width() }

// The container that these boxes would fit exactly.
pub fn wanted_width(boxes: [Box], gap: Gap) -> Int {
  // Every box but the last has a gap after it.
  claim if boxes.is_empty() {
    result == 0
  } else {
    result + gap == boxes.sum(box => box.starting_width() + gap)
  }

  boxes.sum(starting_width_of) + max(boxes.size - 1, 0) * gap
}

pub fn Line.new(boxes: [Box], gap: Gap, container: Container) -> Line {
  require boxes.size <= Kind.all.size
  claim terminates
  claim never panics
  claim result.boxes() == boxes
  claim result.end.gap == gap and result.end.container == container
  claim result.slack == container - wanted_width(boxes, gap)

  slack = container - wanted_width(boxes, gap)
  slots = boxes.map(box => Slot(box, mode_for(slack)))
  amount = slack.abs() + slots.sum(moved_pixels)
  shared = share(slots, amount)
  proof total_width(slots, boxes, mode_for(slack))
  proof total_width(shared.slots, boxes, mode_for(slack))
  prove every slot in shared.slots {
    if shared.pot.weight == 0 and shared.pot.pixels > 0 { is_exhausted(slot) }
  } by {
    prove free_weight(slot) <= shared.pot.weight
    nobody_left(slot, shared.pot)
  }

  prove if shared.pot.weight == 0 {
    shared.slots.sum(moved_pixels) == shared.slots.sum(frozen_pixels)
  }

  Line {
    slack,
    amount,
    start: Row { slots, gap, container },
    rounds: shared.rounds.map(round => Row { slots: round, gap, container }),
    end: Row { slots: shared.slots, gap, container },
    pot: shared.pot,
  }
}

proof fn total_width(slots: [Slot], boxes: [Box], mode: Mode) {
  require slots.size == boxes.size
  require every i, slot in slots { slot.box == boxes[i] and slot.mode == mode }

  spec moved = slots.sum(moved_pixels) - boxes.sum(box => Int(Slot(box, mode).moved))
  claim slots.sum(width_of)
    == boxes.sum(starting_width_of) + (if mode == :growing { moved } else { -moved })

  if slots.size > 0 {
    total_width(slots[..slots.size - 1], boxes[..boxes.size - 1], mode)
  }
}

spec fn is_exhausted(slot: Slot) -> Bool {
  match slot.mode {
    :growing => slot.box.appetite == 0 or slot.width() == slot.box.maximum
    :shrinking => slot.box.give == 0 or slot.width() == slot.box.minimum_width()
    :fitting => true
  }
}

proof fn nobody_left(slot: Slot, pot: Pot) {
  require is_settled(slot, pot) and free_weight(slot) <= pot.weight
  claim if pot.weight == 0 and pot.pixels > 0 { is_exhausted(slot) }
}
