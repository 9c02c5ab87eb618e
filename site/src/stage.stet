// The container, with its boxes and the edge that the reader drags.
import extra/panes/divider { Divider }
import ./box { narrowest, widest }
import ./line { Line }
import ./rounds { Rounds }
import ./row { Container }
import ./scale { Scale }

pub view Stage(lines: [Line], container: Container, scale: Scale, on.resize: Container) {
  var grabbed_at = 0

  // A figure may be drawn smaller than life, so a pointer's distance is scaled. A key's isn't.
  var zoom = 1.0

  fn move_edge(distance: Int) {
    on.resize((F64(@grabbed_at) + F64(distance) * @zoom).round().to_int_clamped(narrowest, widest))
  }

  <div
    class="stage"
    class.overflowing={lines.any(line => line.end.overflow() > 0)}
    on.pointerdown={@zoom = F64(scale.span) / event.width}
    on.pointerup={@zoom = 1.0}
    on.pointercancel={@zoom = 1.0}
    on.keydown.home.prevent={on.resize(narrowest)}
    on.keydown.end.prevent={on.resize(widest)}
  >
    <div class="frame" style.width="{scale.percent(container)}%"></div>
    for i, line in lines key i { <Rounds line={line} scale={scale}/> }
    <Divider
      class="edge"
      label="Container's edge"
      size={container}
      least={narrowest}
      most={widest}
      step={10}
      style.left="{scale.percent(container)}%"
      on.grab={@grabbed_at = container}
      on.move={move_edge(value)}
      on.release={@zoom = 1.0}
    />
  </div>
}
