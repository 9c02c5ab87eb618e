// Controls for one number.
import ./box { Box, Setting, widest }

// A slider, and a field for an exact number. A maximum that's left blank means that there's none.
pub view Knob(box: Box, setting: Setting, on.adjust: Int) {
  live label = "{box.name()} {setting.name}"
  live shown: Int? = if setting == :maximum and not box.has_maximum() {
    none
  } else {
    box.get(setting)
  }

  // A browser rounds a slider's number to its step. So between two multiples the step is 1, and the
  // next move carries on to a multiple.
  live step = if box.get(setting) % setting.step == 0 { setting.step } else { 1 }

  fn slide(to: Int) {
    steps = if to > box.get(setting) { to.ceil_div(setting.step) } else { to / setting.step }
    on.adjust(steps * setting.step)
  }

  fn enter(typed: Int?) {
    if typed is some(number) { on.adjust(number) } else if setting == :maximum { on.adjust(widest) }
  }

  <div class="knob">
    <span aria-hidden="true">{setting.label}</span>
    <input
      type="range"
      aria-label={@label}
      min="0"
      max={setting.most}
      step={@step}
      value={box.get(setting)}
      on.input={slide(value)}
    />
    <NumberField label="{@label}, exactly" number={@shown} on.enter={enter(value)}/>
  </div>
}

pub view NumberField(label: Str, number: Int?, on.enter: Int?) {
  <input
    class="exact"
    inputmode="numeric"
    aria-label={label}
    placeholder="none"
    value={number}
    on.change={on.enter(value)}
  />
}
