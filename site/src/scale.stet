// Fits a scene into its figure. Everything is placed in percent, so no drawing has to be measured.
import ./box { widest }
import ./line { wanted_width }
import ./scene { Scene }

// This leaves room for the handle when the container is at its widest.
const margin = 40

// `span` is how many of the scene's pixels go across the figure.
pub data Scale { span: Int }

// The container's width has no say in this, so the drawing holds still during a drag.
pub fn Scale.new(scene: Scene) -> Scale {
  longest = if scene.wraps { widest } else { wanted_width(scene.boxes, scene.gap) }
  Scale { span: max(widest, longest) + margin }
}

pub fn Scale.percent(self, pixels: Int) -> F64 { F64(pixels) * 100.0 / F64(@span) }
