// The container, with its boxes and the edge that the reader drags.
import extra/panes/divider { Divider }
import ./box { narrowest, widest }
import ./lane { FinishedRow }
import ./player { playable }
import ./rounds { LeftoverCaption, Rounds }
import ./typing { Part, swallow_tap }

pub view Stage(state: playable, shows_rounds: Bool, has_ticks: Bool) {
  live container = state.scene.container
  live edge_percent = state.scale.percent(@container)
  var grabbed_at: Int? = none

  // A figure may be drawn smaller than life, so a pointer's distance is scaled. A key's isn't.
  var zoom = 1.0

  // Taking hold of the edge stops it, if it was sliding.
  fn grab() {
    @grabbed_at = @container
    state.resize(@container)
  }

  fn move_edge(distance: Int) {
    start = @grabbed_at else return
    state.resize((F64(start) + F64(distance) * @zoom).round().to_int_clamped(narrowest, widest))
  }

  <div
    class="stage"
    class.wrapping={state.scene.wraps}
    class.overflowing={state.lines.any(line => line.end.overflow() > 0)}
    class.with-rounds={shows_rounds}
    style.--rounds="{state.round_count}"
    style.--wishes="{state.scene.boxes.count(box => box.starting_limit() is not none)}"
    style.--words="{state.scene.boxes.count(box => box.word > 0)}"
    on.pointerdown={if @grabbed_at is not none { @zoom = F64(state.scale.span) / event.width }}
    on.keydown.home.prevent={state.resize(narrowest)}
    on.keydown.end.prevent={state.resize(widest)}
  >
    <div class="frame" style.width="{@edge_percent}%"></div>
    if has_ticks {
      for mark in state.marks {
        <div class="notch" style.left="{state.scale.percent(mark.width)}%"></div>
      }
    }
    for i, line in state.lines key i {
      finished = state.scene.finished(line)
      if shows_rounds {
        <Rounds line={line} finished={finished} scale={state.scale} replayed={state.replayed}/>
      } else {
        <LeftoverCaption placed={finished}/>
        <FinishedRow placed={finished} pot={line.pot} scale={state.scale}/>
      }
    }

    // The edge measures its row as it's grabbed.
    <Divider
      class="edge"
      label="Container's edge"
      size={@container}
      least={narrowest}
      most={widest}
      step={10}
      style.left="{@edge_percent}%"
      data-typing={Part.grabbed.name}
      on.touchend={swallow_tap(event.handle)}
      on.grab={grab()}
      on.move={move_edge(value)}
      on.release={(@grabbed_at, @zoom) = (none, 1.0)}
    />
  </div>
}
