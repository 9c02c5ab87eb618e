// A chart of every width at once, and the list of those where behavior changes.
import ./box { narrowest, widest }
import ./curves { Curve, all_slots, ceiling, curves_of }
import ./lane { KindIcon }
import ./marks { Mark }
import ./player { playable }
import ./typing { Part }

pub view WidthMap(state: playable) {
  live curves = curves_of(state.row, state.marks)

  <Chart state={state} marks={state.marks} curves={@curves}/>
  <ol class="marks" aria-label="Widths where behavior changes">
    for mark in state.marks {
      <li>
        <button
          class="plain"
          aria-pressed={mark.width == state.scene.container}
          on.click={state.slide_to(state.scene.at(mark.width))}
        >
          <b>"{mark.width}"</b>
          <span>
            if not mark.below.is_empty() {
              <span><i>" Below: "</i>"{mark.below.join("; ")}."</span>
            }
            if not mark.above.is_empty() {
              <span><i>" Above: "</i>"{mark.above.join("; ")}."</span>
            }
          </span>
        </button>
      </li>
    }
  </ol>
  if state.marks.is_empty() {
    <p class="muted">"This row behaves the same way from {narrowest} to {widest} px."</p>
  }
}

// It has the same scale as the row above it, so its cursor lines up with the container's edge.
view Chart(state: playable, marks: [Mark], curves: [Curve]) {
  live top = ceiling(curves)
  live cursor = state.scale.percent(state.scene.container)

  fn go_to(fraction: F64) {
    width = (fraction * F64(state.scale.span)).round().to_int_clamped(narrowest, widest)
    state.slide_to(state.scene.at(width))
  }

  <p class="axes"><span>"↑ Each box’s width"</span><span>"The container’s width →"</span></p>

  // A click is only a shortcut. The keyboard has the edge itself, and the list of marks.
  <div
    class="chart"
    role="presentation"
    data-typing={Part.clicked.name}
    on.click={go_to(event.x / max(event.width, 1.0))}
  >
    <svg
      viewBox="0 0 {state.scale.span} {@top}"
      preserveAspectRatio="none"
      role="img"
      aria-label="Each box's width, for every width of the container"
    >
      for mark in marks {
        <line x1={mark.width} x2={mark.width} y1="0" y2={@top}/>
      }
      for curve in curves {
        <polyline
          class="kind-{curve.kind.name}"
          points={curve.points.map(((x, y)) => "{x},{@top - y}").join(" ")}
        />
      }
    </svg>
    for level in 0..=@top by 100 {
      <span class="level" style.bottom="{F64(level) * 100.0 / F64(@top)}%">"{level}"</span>
    }
    for mark in marks {
      <b class="tick" style.left="{state.scale.percent(mark.width)}%">"{mark.width}"</b>
    }
    <div class="cursor" style.left="{@cursor}%">
      for slot in all_slots(state.lines) key slot.box.kind {
        <span
          class="dot kind-{slot.box.kind.name}"
          style.bottom="{F64(slot.width()) * 100.0 / F64(@top)}%"
        >
          <KindIcon kind={slot.box.kind}/>
        </span>
      }
    </div>
  </div>
}
