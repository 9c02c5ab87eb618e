// One scene to play with.
import icons { Icon }
import ./box { narrowest, widest }
import ./field { NumberField }
import ./lane { Legend }
import ./player { playable }
import ./stage { Stage }
import ./tally { Tally }
import ./typing { Toggle }

// `above` is for buttons that set the scene up, and the children go below the row.
pub view Figure(
  state: playable,
  above: view(),
  children: view(),
  is_brief: Bool = false,
  has_ticks: Bool = false,
) {
  // The rounds start hidden in a brief figure, and where they would come between wrapped lines.
  live hides_rounds = is_brief or state.scene.wraps
  var wants_rounds = false
  live shows_rounds = @wants_rounds or not @hides_rounds or state.replayed is not none

  <figure class="figure">
    <div class="bar">
      above()
      if @hides_rounds {
        <label class="switch">
          <input type="checkbox" role="switch" checked={edit @wants_rounds}/>"Show the rounds"
        </label>
      }
    </div>
    <Stage state={state} shows_rounds={@shows_rounds} has_ticks={has_ticks}/>
    <ul class="legend" aria-hidden="true">
      if has_ticks { <li><i></i>"mark"</li> }
      <Legend boxes={state.scene.boxes}/>
    </ul>
    <div class="bar">
      <div class="tallies">
        for i, line in state.lines key i {
          <Tally placed={state.scene.finished(line)}/>
        }
      </div>
      <span class="container">
        "Container"
        <NumberField
          label="Container width"
          number={state.scene.container}
          least={narrowest}
          most={widest}
          on.enter={if value is some(width) { state.resize(width) }}
        />
      </span>
      <ReplayButton state={state}/>
    </div>
    children()
  </figure>
}

view ReplayButton(state: playable) {
  live is_playing = state.replayed is not none

  // A button that's plainly disabled would miss the click after a number that gives it rounds.
  <Toggle
    class="small replay"
    aria-disabled={state.round_count == 0}
    is_on={@is_playing}
    on.turn={if value { state.replay() } else { state.stop_replay() }}
  >
    if @is_playing {
      <Icon name={icons.square}/> "Stop"
    } else {
      <Icon name={icons.play}/> "Play the rounds"
    }
  </Toggle>
}
