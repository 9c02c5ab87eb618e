// Controls for one number.
import ./box { Box, Setting, widest }
import ./field { NumberField }
import ./slider { Slider }

// A slider, and a field for an exact number. A maximum that's left blank means that there's none.
// `on.adjust` gets `none` for auto, which any number then replaces.
pub view Knob(box: Box, setting: Setting, offers_auto: Bool, on.adjust: Int?) {
  live label = "{box.name()} {setting.label.lower_ascii()}"
  live shown: Int? = if setting == :maximum and not box.has_maximum() {
    none
  } else {
    box.get(setting)
  }

  // A browser rounds a slider's number to its step. So between two multiples the step is 1, and the
  // next move carries on to a multiple.
  live step = if box.get(setting) % setting.step == 0 { setting.step } else { 1 }

  fn slide(to: Int) {
    steps = if to > box.get(setting) { to.ceil_div(setting.step) } else { to / setting.step }
    on.adjust(steps * setting.step)
  }

  fn enter(typed: Int?) {
    if typed is some(number) { on.adjust(number) } else if setting == :maximum { on.adjust(widest) }
  }

  <div class="knob" class.offers-auto={offers_auto} class.is-auto={box.is_auto(setting)}>
    <span aria-hidden="true">{setting.label}</span>
    <Slider
      label={@label}
      number={box.get(setting)}
      most={setting.most}
      step={@step}
      on.slide={slide(value)}
    />
    if offers_auto and setting is :preferred | :minimum {
      <label class="auto">
        <input
          type="checkbox"
          aria-label="{@label}, auto"
          checked={box.is_auto(setting)}
          on.change={on.adjust(if checked { none } else { box.get(setting) })}
        />
        "auto"
      </label>
    }
    <NumberField
      label="{@label}, exactly"
      number={@shown}
      least={0}
      most={setting.most}
      subject={subject_of(setting)}
      on.enter={enter(value)}
    />
  </div>
}

table subject_of(setting: Setting) -> Str {
  :preferred or :minimum or :maximum => "Widths"
  :appetite or :give                 => "Numbers"
  :content                           => "Contents"
  :word                              => "Words"
  :padding                           => "Paddings"
}
