// A field for an exact number, with a note for a number that it couldn't keep.
import ./typing { Part, WaitForClick, is_click_coming }

// `none` is a field that was left blank.
data Entry { number: Int? }

// The caller brings a typed number within `least` and `most`, and may show `most` as none.
pub view NumberField(
  label: Str,
  number: Int?,
  least: Int,
  most: Int,
  on.enter: Int?,
  subject: Str = "Widths",
) {
  var is_edited = false

  // The last entry, for as long as the note may speak of it.
  var noted: Int? = none

  // An entry that takes effect at the coming click, as typing.stet describes.
  var waiting: Entry? = none
  live shown: Int? = if @waiting is some(entry) { entry.number } else { number }

  fn enter(entry: Int?) {
    (@noted, @is_edited) = (entry, false)
    if is_click_coming() { @waiting = Entry { number: entry } } else { on.enter(entry) }
  }

  fn stop_waiting() {
    if @waiting.take() is some(entry) { on.enter(entry.number) }
  }

  // A browser reports no change if the same number is typed again, but that still replaces auto.
  // Any other edit ends here too, even a refused one, so it can't count at a later visit.
  fn finish(text: Str) {
    if @is_edited and text.to_int() is some(entry) and number == entry { enter(entry) }
    @is_edited = false
  }

  // The field's own on.input would put its number back at each key.
  <span class="entry" on.input={(@noted, @is_edited) = (none, true)}>
    <input
      class="exact"
      inputmode="numeric"
      aria-label={label}
      placeholder="none"
      data-typing={Part.field.name}
      value={@shown}
      on.change={enter(value)}
      on.keydown.enter={finish(value)}
      on.blur={finish(value)}
    />
    if @waiting is not none { <WaitForClick on.due={stop_waiting()}/> }
    <span class="note" role="status">
      if @noted is some(typed) {
        <Note
          typed={typed}
          number={number}
          least={least}
          most={most}
          subject={subject}
          on.stale={if @waiting is none { @noted = none }}
        />
      }
    </span>
  </span>
}

// Says why `typed` became `number`, if it had to. It's stale once the field has some other number.
view Note(typed: Int, number: Int?, least: Int, most: Int, subject: Str, on.stale) {
  live is_current = typed.clamp(least, most) == (number else most)

  task watch_number {
    restart on number

    if not @is_current { on.stale() }
  }

  if @is_current and number != typed {
    bound = if typed < least { "start at {least}" } else { "stop at {most}" }
    "{subject} here {bound}."
    <span class="sr-only">" So {typed} became {number.map(it => "{it}") else "none"}."</span>
  }
}
