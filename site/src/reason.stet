// Finds the limit or the share that decided a box's width.
import ./box { Box, Limit }
import ./line { Line }
import ./row { width_of }
import ./sharing { has_head_start, is_round }
import ./slot { Freeze, Pot, Slot, free_weight, frozen_pixels, is_pot_of, moved_pixels }

part proofs/reason

pub type Reason =
  | exact_fit
  | no_appetite
  | no_give
  | nothing_to_give
  | held(Limit)
  | frozen(Limit, Freeze)
  | took_share
  | gave_share

pub fn reason_for(line: Line, index: Int) -> Reason {
  require 0 <= index < line.end.slots.size
  claim never panics
  claim decided(result, line, index)

  // The reader is never told of a maximum that the page shows as "none".
  claim if result is :frozen(:maximum, _) | :held(:maximum) {
    line.end.slots[index].box.has_maximum()
  }

  slot = line.end.slots[index]
  if slot.weight() == 0 and slot.box.starting_limit() is some(limit) { return :held(limit) }
  if line.slack == 0 { return :exact_fit }
  if slot.freeze is some(freeze) {
    proof trace_back(freeze, line, index, line.rounds.size)
    proof frozen_with_less_room(freeze, line, index)
    proof still_broken_at_last(freeze, line, index)
    proof in_plain_numbers(slot, line.slack, rate_of(freeze.pot))
    proof in_plain_numbers(slot, line.slack, last_rate(line))
    limit = slot.frozen_at() else panic("a box only freezes if its share breaks a limit")
    return :frozen(limit, freeze)
  }

  if line.slack > 0 {
    return if slot.box.appetite == 0 { :no_appetite } else { :took_share }
  }

  if slot.box.give == 0 { return :no_give }
  if slot.box.preferred_width() == slot.box.padding() { :nothing_to_give } else { :gave_share }
}

// What each reason promises, in the box's own numbers. A limit only counts as the reason if the
// box's share would break it, both in the round where it froze and at the rate that the others got.
spec fn decided(reason: Reason, line: Line, index: Int) -> Bool {
  require 0 <= index < line.end.slots.size

  slot = line.end.slots[index]
  (box, width) = (slot.box, slot.width())
  (asked, preferred) =
    (box.preferred else (box.content + 2 * box.side_padding), box.preferred_width())
  fits = not is_over_maximum(box, line.slack, rate_of(line.pot))
    and not is_under_minimum(box, line.slack, rate_of(line.pot))
  match reason {
    :exact_fit => line.slack == 0 and width == asked
    :no_appetite => line.slack > 0 and box.appetite == 0 and width == asked
    :no_give => line.slack < 0 and box.give == 0 and width == asked
    :held(:maximum) =>
      is_at(:maximum, box, width) and asked > width and (line.slack >= 0 or box.give == 0)
    :held(limit) =>
      is_at(limit, box, width) and asked < width and (line.slack <= 0 or box.appetite == 0)
    :nothing_to_give => line.slack < 0 and asked == 2 * box.side_padding and width == asked
    :frozen(:maximum, freeze) => is_at(:maximum, box, width)
      and happened(freeze, line, index)
      and is_over_maximum(box, line.slack, rate_of(freeze.pot))
      and is_over_maximum(box, line.slack, last_rate(line))
    :frozen(limit, freeze) => is_at(limit, box, width)
      and happened(freeze, line, index)
      and is_under_minimum(box, line.slack, rate_of(freeze.pot))
      and is_under_minimum(box, line.slack, last_rate(line))
    :took_share => line.slack > 0 and rounds_to(line.pot, box.appetite, width - preferred) and fits
    :gave_share => line.slack < 0 and rounds_to(line.pot, softness(box), preferred - width) and fits
  }
}

// Whether this limit is what makes such a width. A typed minimum that equals the padding comes
// first. An auto minimum is only called a minimum if it comes to 0.
spec fn is_at(limit: Limit, box: Box, width: Int) -> Bool {
  padding = 2 * box.side_padding
  match limit {
    :minimum => width == (box.minimum else 0)
    :word =>
      box.minimum is none and width == min(box.word + padding, box.maximum) and width > padding
    :padding => width == padding and (box.minimum else 0) < padding
    :maximum => width == box.maximum
  }
}

spec fn softness(box: Box) -> Int { box.give * (box.preferred_width() - 2 * box.side_padding) }

// A pot, in numbers that a claim can work out.
spec data Rate { pixels: Int, weight: Int }

spec fn rate_of(pot: Pot) -> Rate { Rate { pixels: pot.pixels, weight: pot.weight } }

// What the others got in the end. If a tie froze the last of them, it's the rate of that round.
spec fn last_rate(line: Line) -> Rate {
  is_tie = line.pot.pixels == 0 and line.pot.weight == 0 and has_head_start(line.start.slots)
  if not is_tie or line.rounds.is_empty() { return rate_of(line.pot) }
  before = line.before(line.rounds.size - 1).slots
  Rate { pixels: line.amount - before.sum(frozen_pixels), weight: before.sum(free_weight) }
}

// The box is drawn frozen from the round that's named, and not before, and the pot is that round's.
spec fn happened(freeze: Freeze, line: Line, index: Int) -> Bool {
  require 0 <= index < line.end.slots.size

  1 <= freeze.round <= line.rounds.size
    and is_pot_of(freeze.pot, line.before(freeze.round - 1).slots, line.amount)
    and every at, row in line.rounds { row.slots[index].is_frozen() == (at + 1 >= freeze.round) }
}

// An exact share is `rate.pixels * weight / rate.weight`. These three multiply that division out.
spec fn is_over_maximum(box: Box, slack: Int, rate: Rate) -> Bool {
  if slack > 0 {
    return rate.pixels * box.appetite > (box.maximum - box.preferred_width()) * rate.weight
  }

  slack < 0 and rate.pixels * softness(box) < (box.preferred_width() - box.maximum) * rate.weight
}

spec fn is_under_minimum(box: Box, slack: Int, rate: Rate) -> Bool {
  if slack > 0 {
    return rate.pixels * box.appetite < (box.minimum_width() - box.preferred_width()) * rate.weight
  }

  slack < 0
    and rate.pixels * softness(box) > (box.preferred_width() - box.minimum_width()) * rate.weight
}

spec fn rounds_to(pot: Pot, weight: Int, pixels: Int) -> Bool {
  weight > 0 and (pixels - 1) * pot.weight < pot.pixels * weight < (pixels + 1) * pot.weight
}
