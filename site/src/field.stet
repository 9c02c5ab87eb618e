// A field for an exact number, with a note for a number that it couldn't keep.
import ./typing { Part, waiting_entry }

// The caller brings a typed number within `least` and `most`, and may show `most` as none.
pub view NumberField(
  label: Str,
  number: Int?,
  least: Int,
  most: Int,
  on.enter: Int?,
  subject: Str = "Widths",
) {
  var is_edited = false
  live waiting = waiting_entry(on.enter: on.enter(value))
  live note = range_note(number, least, most)

  fn begin_edit() {
    @is_edited = true
    @note.remember(none)
  }

  fn enter(entry: Int?) {
    @is_edited = false
    @note.remember(entry)
    @waiting.enter(entry)
  }

  // A browser reports no change if the same number is typed again, but that still replaces auto.
  // Any other edit ends here too, even a refused one, so it can't count at a later visit.
  fn finish(text: Str) {
    if @is_edited and text.to_int() is some(entry) and number == entry { enter(entry) }
    @is_edited = false
  }

  // The field's own on.input would put its number back at each key.
  <span class="entry" on.input={begin_edit()}>
    <input
      class="exact"
      inputmode="numeric"
      aria-label={label}
      placeholder="none"
      data-typing={Part.field.name}
      value={@waiting.shown_over(number)}
      on.change={enter(value)}
      on.keydown.enter={finish(value)}
      on.blur={finish(value)}
    />
    <span class="note" role="status">
      if @note.replaced is some(typed) {
        bound = if typed < least { "start at {least}" } else { "stop at {most}" }
        "{subject} here {bound}."
        <span class="sr-only">" So {typed} became {number.map(it => "{it}") else "none"}."</span>
      }
    </span>
  </span>
}

// Remembers what was typed, for as long as the field keeps the number that it became.
helper range_note(number: Int?, least: Int, most: Int) {
  var typed: Int? = none
  live is_current = @typed.map(it => it.clamp(least, most)) == (number else most)

  // The typed number, if the field shows something else in its place.
  pub live replaced: Int? = if @is_current and @typed != number { @typed } else { none }

  pub fn remember(entry: Int?) { @typed = entry }

  task forget {
    restart on number

    if not @is_current { @typed = none }
  }
}
