// Controls for one number.
import browser
import ./box { Box, Setting, widest }
import ./slider { Slider }
import ./typing { is_click_coming, is_passed_on }

// A slider, and a field for an exact number. A maximum that's left blank means that there's none.
// `on.adjust` gets `none` for auto, which any number then replaces.
pub view Knob(box: Box, setting: Setting, offers_auto: Bool, on.adjust: Int?) {
  live label = "{box.name()} {setting.label.lower_ascii()}"
  live shown: Int? = if setting == :maximum and not box.has_maximum() {
    none
  } else {
    box.get(setting)
  }

  // A browser rounds a slider's number to its step. So between two multiples the step is 1, and the
  // next move carries on to a multiple.
  live step = if box.get(setting) % setting.step == 0 { setting.step } else { 1 }

  fn slide(to: Int) {
    steps = if to > box.get(setting) { to.ceil_div(setting.step) } else { to / setting.step }
    on.adjust(steps * setting.step)
  }

  fn enter(typed: Int?) {
    if typed is some(number) { on.adjust(number) } else if setting == :maximum { on.adjust(widest) }
  }

  <div class="knob" class.offers-auto={offers_auto} class.is-auto={box.is_auto(setting)}>
    <span aria-hidden="true">{setting.label}</span>
    <Slider
      label={@label}
      number={box.get(setting)}
      most={setting.most}
      step={@step}
      on.slide={slide(value)}
    />
    if offers_auto and setting is :preferred | :minimum {
      <label class="auto">
        <input
          type="checkbox"
          aria-label="{@label}, auto"
          checked={box.is_auto(setting)}
          on.change={on.adjust(if checked { none } else { box.get(setting) })}
        />
        "auto"
      </label>
    }
    <NumberField
      label="{@label}, exactly"
      number={@shown}
      least={0}
      most={setting.most}
      subject={subject_of(setting)}
      on.enter={enter(value)}
    />
  </div>
}

table subject_of(setting: Setting) -> Str {
  :preferred or :minimum or :maximum => "Widths"
  :appetite or :give                 => "Numbers"
  :content                           => "Contents"
  :word                              => "Words"
  :padding                           => "Paddings"
}

// The caller brings a typed number within `least` and `most`, and may show `most` as none. Either
// way a note says so, for as long as the field keeps that number.
pub view NumberField(
  label: Str,
  number: Int?,
  least: Int,
  most: Int,
  on.enter: Int?,
  subject: Str = "Widths",
) {
  var typed: Int? = none
  var is_edited = false
  var is_waiting = false
  live shown = if @is_waiting { @typed } else { number }
  live is_current = @typed.map(it => it.clamp(least, most)) == (number else most)

  fn enter(entry: Int?) {
    (@typed, @is_edited) = (entry, false)
    if is_click_coming() { @is_waiting = true } else { on.enter(entry) }
  }

  // A browser leaves the field as a press begins, and the number could then move the control away
  // before the press ends. So it waits until just before the control hears its click.
  task enter_at_click {
    run while @is_waiting

    window.on_click(event => if not is_passed_on(event) { stop_waiting() }, capture: true)
    while is_click_coming() { _ = await Window.next_frame() }
    stop_waiting()
  }

  fn stop_waiting() {
    @is_waiting = false
    on.enter(@typed)
  }

  // A browser reports no change if the same number is typed again, but that still replaces auto.
  // Any other edit ends here too, even a refused one, so it can't count at a later visit.
  fn finish(text: Str) {
    if @is_edited and text.to_int() is some(entry) and number == entry { enter(entry) }
    @is_edited = false
  }

  task forget_entry {
    restart on number

    if not @is_current { @typed = none }
  }

  // The field's own on.input would put its number back at each key.
  <span class="entry" on.input={(@typed, @is_edited) = (none, true)}>
    <input
      class="exact"
      inputmode="numeric"
      aria-label={label}
      placeholder="none"
      value={@shown}
      on.change={enter(value)}
      on.keydown.enter={finish(value)}
      on.blur={finish(value)}
    />
    <span class="note" role="status">
      if @typed is some(entry) and @is_current and number != entry {
        bound = if entry < least { "start at {least}" } else { "stop at {most}" }
        "{subject} here {bound}."
        <span class="sr-only">" So {entry} became {number.map(it => "{it}") else "none"}."</span>
      }
    </span>
  </span>
}
