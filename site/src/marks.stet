// Finds the container widths at which a row's behavior changes.
import ./box { Limit, narrowest, widest }
import ./line { Line }
import ./row { Container }
import ./scene { Scene }
import ./slot { Slot }
import ./terms { terms_for }
import ./words { clause }

// `below` is what has happened once the container is a pixel narrower, and `above` a pixel wider.
pub data Mark { key width: Container, below: List<Text>, above: List<Text> }

// This lays the scene out at every width, so it can't disagree with what a drag shows.
pub fn marks_of(scene: Scene) -> List<Mark> {
  var found = List<Mark>(), below = List<Text>(), here = scene.at(narrowest).lines()
  for width in narrowest..=widest {
    wider = scene.at(min(width + 1, widest)).lines()
    above = changes_between(here, wider)
    if below.size + above.size > 0 { found.push(Mark { width, below, above }) }
    below = changes_between(wider, here)
    here = wider
  }

  found
}

// Each change is told once, in the direction in which it begins. A line that gains or loses a box
// starts afresh, so only the break is told of it, and any word that begins to spill.
fn changes_between(before: [Line], after: [Line]) -> List<Text> {
  var found = List<Text>()
  for i, line in after {
    was = before.first_where(it => it.end.slots[0].box == line.end.slots[0].box) else continue
    kept = line.end.slots.size
    if kept < was.end.slots.size {
      found.push("{said_of(was.end.slots[kept..], "wraps", "wrap")} to the next line")
    } else if kept == was.end.slots.size {
      found += changes(was, line, line_name(after, i))
    }
  }

  spilling = new_spills(before, after)
  if not spilling.is_empty() { found.push(clause(spilling, "word spills", "words spill")) }
  found
}

// Whose words spill that didn't before, wherever their boxes have wrapped to.
fn new_spills(before: [Line], after: [Line]) -> List<Text> {
  var owners = List<Text>()
  for line in after {
    for slot in line.end.slots {
      if slot.spill() == 0 { continue }
      had_spilled =
        before.any(was => was.end.slots.any(it => it.box.kind == slot.box.kind and it.spill() > 0))
      if not had_spilled { owners.push("{slot.box.name()}’s") }
    }
  }

  owners
}

fn changes(before: Line, after: Line, name: Str) -> List<Text> {
  if after.mode() == :fitting { return [] }
  terms = terms_for(after.mode())
  var starting = List<Slot>(), freezing = List<Slot>(), found = List<Text>()
  for i, slot in after.end.slots {
    if slot.is_frozen() and slot.frozen_at() != before.end.slots[i].frozen_at() {
      freezing.push(slot)
    }

    if before.slack == 0 and slot.weight() > 0 and not slot.is_frozen() { starting.push(slot) }
  }

  if not starting.is_empty() {
    found.push("{said_of(starting, "starts", "start")} to {terms.change}")
  }

  for limit in Limit.all {
    frozen = freezing.filter(slot => slot.frozen_at() == limit)
    if frozen.is_empty() { continue }
    found.push(said_of(frozen, "freezes at its {limit.label}", "freeze at their {limit.plural}"))
  }

  if before.end.misfit() == 0 and after.end.misfit() > 0 { found.push("{name} {terms.misfit}") }
  found
}

fn line_name(lines: [Line], index: Int) -> Text {
  if lines.size == 1 { "the row" } else { "line {index + 1}" }
}

fn said_of(slots: [Slot], one: Str, several: Str) -> Text {
  clause(slots.map(slot => slot.box.name()), one, several)
}
