// One scene to play with.
import icons { Icon }
import ./box { narrowest, widest }
import ./knob { NumberField }
import ./lane { Legend }
import ./placing { Placed }
import ./player { playable }
import ./stage { Stage }
import ./tally { Tally }

// `above` is for buttons that set the scene up, and the children go below the row.
pub view Figure(
  state: playable,
  above: view(),
  children: view(),
  is_brief: Bool = false,
  has_ticks: Bool = false,
) {
  // The rounds start hidden in a brief figure, and where they would come between wrapped lines.
  live hides_rounds = is_brief or state.scene.wraps
  var wants_rounds = false
  live shows_rounds = @wants_rounds or not @hides_rounds or state.replayed is not none

  <figure class="figure">
    <div class="bar">
      above()
      if @hides_rounds {
        <label class="switch">
          <input type="checkbox" role="switch" checked={edit @wants_rounds}/>"Show the rounds"
        </label>
      }
    </div>
    <Stage state={state} shows_rounds={@shows_rounds} has_ticks={has_ticks}/>
    <ul class="legend" aria-hidden="true">
      if has_ticks { <li><i></i>"mark"</li> }
      <Legend boxes={state.scene.boxes}/>
    </ul>
    <div class="bar">
      <div class="tallies">
        for i, line in state.lines key i {
          <Tally placed={Placed { row: line.end, justify: state.scene.justify }}/>
        }
      </div>
      <span class="container">
        "Container"
        <NumberField
          label="Container width"
          number={state.scene.container}
          least={narrowest}
          most={widest}
          on.enter={if value is some(width) { state.resize(width) }}
        />
      </span>
      <ReplayButton state={state}/>
    </div>
    children()
  </figure>
}

view ReplayButton(state: playable) {
  live is_playing = state.replayed is not none

  // A typed number can end the replay between a press on Stop and its click. A key has no press.
  var was_playing = false

  fn toggle(by_key: Bool) {
    shows_stop = if by_key { @is_playing } else { @was_playing }
    if shows_stop { state.stop_replay() } else { state.replay() }
  }

  // A button that's plainly disabled would miss the click after a number that gives it rounds.
  <button
    class="small replay"
    aria-disabled={state.round_count == 0}
    on.mousedown={@was_playing = @is_playing}
    on.click={toggle(event.click_count == 0)}
  >
    if @is_playing {
      <Icon name={icons.square}/> "Stop"
    } else {
      <Icon name={icons.play}/> "Play the rounds"
    }
  </button>
}
