// A card for each box, with its numbers and the reason for its width.
import icons { Icon }
import ./box { Box, Kind, Setting }
import ./explanation { explain, facts, headline, workings }
import ./knob { Knob }
import ./lane { KindIcon }
import ./line { Line }
import ./reason { reason_for }
import ./scene { Adjustment }

pub view Cards(boxes: [Box], lines: [Line], knobs: [Setting], on.adjust: Adjustment) {
  <ul class="box-cards" aria-label="Boxes">
    for box in boxes {
      <li><Card kind={box.kind} lines={lines} knobs={knobs} on.adjust={on.adjust(value)}/></li>
    }
  </ul>
}

// The card finds its own box, so a slider isn't lost in mid-drag when the box wraps to another
// line. The knobs in `inside` can be folded away, and start that way on a phone.
pub view Card(
  kind: Kind,
  lines: [Line],
  knobs: [Setting],
  on.adjust: Adjustment,
  children: view(),
  inside: [Setting] = [],
) {
  var starts_open = not Window.matches_media("(max-width: 640px)")

  line =
    lines.first_where(each => each.index_of(kind) is not none) else panic("every box is on a line")
  index = line.index_of(kind) else panic("that line has the box")
  (slot, reason) = (line.end.slots[index], reason_for(line, index))

  // Auto means little to a reader who can't put anything in the box.
  offers_auto = (knobs + inside).has(:word)

  <div class="box-card kind-{kind.name}">
    <p class="title">
      <KindIcon kind={kind}/><strong>{kind.label}</strong> <b>"{slot.width()} px"</b>
      children()
    </p>
    <p class="facts">{facts(slot.box, except: knobs + inside)}</p>
    <Knobs box={slot.box} settings={knobs} offers_auto={offers_auto} on.adjust={on.adjust(value)}/>
    if not inside.is_empty() {
      summary = facts(slot.box, except: knobs)
      <details open={@starts_open}>
        <summary>
          <b>"Inside"</b>
          <span>
            {if summary == "" { "nothing" } else { summary }}
          </span>
        </summary>
        <Knobs
          box={slot.box}
          settings={inside}
          offers_auto={offers_auto}
          on.adjust={on.adjust(value)}
        />
      </details>
    }
    <p class="verdict" class.frozen={slot.is_frozen()}>
      if slot.is_frozen() { <Icon name={icons.snowflake}/> }
      {headline(reason)}
    </p>
    <div class="account">
      <p class="why">{explain(line, index)}</p>
      if reason is :held(:word) | :frozen(:word, _) {
        <p class="remedy">"Write " <code>"min-width: 0"</code> ", and the word lets go."</p>
      }
      if slot.spill() > 0 {
        <p class="spilling">"Its longest word spills by {slot.spill()} px."</p>
      }
      for sum in workings(slot) { <p class="working">{sum}</p> }
    </div>
  </div>
}

view Knobs(box: Box, settings: [Setting], offers_auto: Bool, on.adjust: Adjustment) {
  for setting in settings {
    <Knob
      box={box}
      setting={setting}
      offers_auto={offers_auto}
      on.adjust={on.adjust(Adjustment { kind: box.kind, setting, value })}
    />
  }
}
