// Helpers that say where a figure's controls are. A section is named by its id.
import test_tabs { css }
import ./box { Setting }

pub fn edge(section: Str) -> Text { css("#{section} .edge") }

pub fn button(section: Str, label: Str) -> Text { css("#{section} button", text: label) }

// One of a section's controls, by its aria-label.
pub fn control(section: Str, label: Str) -> Text { css("#{section} [aria-label=\"{label}\"]") }

pub const container_label = "Container width"

pub fn container_field(section: Str = "sandbox") -> Text { control(section, container_label) }

// The slider for one of a box's settings, and the field and the checkbox beside it.
pub fn slider_for(name: Str, setting: Setting, section: Str = "sandbox") -> Text {
  control(section, slider_label(name, setting))
}

pub fn field_for(name: Str, setting: Setting, section: Str = "sandbox") -> Text {
  control(section, field_label(name, setting))
}

pub fn auto_for(name: Str, setting: Setting, section: Str = "sandbox") -> Text {
  control(section, auto_label(name, setting))
}

fn slider_label(name: Str, setting: Setting) -> Text { "{name} {setting.label.lower_ascii()}" }

pub fn field_label(name: Str, setting: Setting) -> Text { "{slider_label(name, setting)}, exactly" }

pub fn auto_label(name: Str, setting: Setting) -> Text { "{slider_label(name, setting)}, auto" }
