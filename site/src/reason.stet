// Finds the limit or the share that decided a box's width.
import ./line { Line }
import ./slot { Freeze, Pot, Slot }

pub type Reason =
  | exact_fit
  | no_appetite
  | no_give
  | nothing_to_give
  | at_maximum(Freeze)
  | at_minimum(Freeze)
  | took_share
  | gave_share

pub fn reason_for(line: Line, index: Int) -> Reason {
  require 0 <= index < line.end.slots.size
  claim decided(result, line.end.slots[index], line)

  slot = line.end.slots[index]
  is_growing = line.slack > 0
  if line.slack == 0 { return :exact_fit }
  if slot.freeze is some(freeze) {
    return if is_growing { :at_maximum(freeze) } else { :at_minimum(freeze) }
  }

  if is_growing {
    return if slot.box.appetite == 0 { :no_appetite } else { :took_share }
  }

  if slot.box.give == 0 { return :no_give }
  if slot.box.preferred == 0 { :nothing_to_give } else { :gave_share }
}

// What each reason promises, in the box's own numbers. A limit only counts as the reason if the
// box's share would break it, both in the round where it froze and at the rate that the others got.
spec fn decided(reason: Reason, slot: Slot, line: Line) -> Bool {
  (box, width) = (slot.box, slot.width())
  (room_above, room_below) = (box.maximum - box.preferred, box.preferred - box.minimum)
  softness = box.give * box.preferred
  match reason {
    :exact_fit => line.slack == 0 and width == box.preferred
    :no_appetite => line.slack > 0 and box.appetite == 0 and width == box.preferred
    :no_give => line.slack < 0 and box.give == 0 and width == box.preferred
    :nothing_to_give => line.slack < 0 and box.preferred == 0 and width == 0
    :at_maximum(freeze) => line.slack > 0
      and width == box.maximum
      and exceeds(freeze.pot, box.appetite, room_above)
      and exceeds(line.pot, box.appetite, room_above)
    :at_minimum(freeze) => line.slack < 0
      and width == box.minimum
      and exceeds(freeze.pot, softness, room_below)
      and exceeds(line.pot, softness, room_below)
    :took_share => line.slack > 0
      and rounds_to(line.pot, box.appetite, width - box.preferred)
      and not exceeds(line.pot, box.appetite, room_above)
    :gave_share => line.slack < 0
      and rounds_to(line.pot, softness, box.preferred - width)
      and not exceeds(line.pot, softness, room_below)
  }
}

// An exact share is `pot.pixels * weight / pot.weight`. These two multiply that division out.
spec fn exceeds(pot: Pot, weight: Int, room: Int) -> Bool {
  pot.pixels * weight > room * pot.weight
}

spec fn rounds_to(pot: Pot, weight: Int, pixels: Int) -> Bool {
  weight > 0 and (pixels - 1) * pot.weight < pot.pixels * weight < (pixels + 1) * pot.weight
}
