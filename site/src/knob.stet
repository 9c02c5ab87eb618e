// Controls for one number.
import ./box { Box, Setting, widest }

// A slider, and a field for an exact number. A maximum that's left blank means that there's none.
pub view Knob(box: Box, setting: Setting, on.adjust: Int) {
  live label = "{box.name()} {setting.name}"
  live shown: Int? = if setting == :maximum and not box.has_maximum() {
    none
  } else {
    box.get(setting)
  }

  fn enter(typed: Int?) {
    if typed is some(number) { on.adjust(number) } else if setting == :maximum { on.adjust(widest) }
  }

  <div class="knob">
    <span aria-hidden="true">{setting.label}</span>
    <input
      type="range"
      aria-label={@label}
      min="0"
      max={setting.most}
      step={setting.step}
      value={box.get(setting)}
      on.input={on.adjust(value)}
    />
    <NumberField label="{@label}, exactly" number={@shown} on.enter={enter(value)}/>
  </div>
}

pub view NumberField(label: Str, number: Int?, on.enter: Int?) {
  <input
    class="exact"
    inputmode="numeric"
    aria-label={label}
    placeholder="none"
    value={number}
    on.change={on.enter(value)}
  />
}
