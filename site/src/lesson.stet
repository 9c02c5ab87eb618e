// A figure in the essay, with buttons that set up the cases that its section talks about.
import ./box { Setting }
import ./cards { Cards }
import ./figure { Figure }
import ./player { playable }
import ./scene { Scene }
import ./scenes { Example }
import ./width_map { WidthMap }

// It opens on the first of its examples.
pub view Lesson(examples: [Example], knobs: [Setting] = [], has_map: Bool = false) {
  live state = playable(examples[0].scene)

  <Figure state={@state} is_brief={has_map} has_ticks={has_map}>
    view above() {
      <Examples shown={@state.scene} examples={examples} on.pick={@state.slide_to(value)}/>
    }
    if has_map { <WidthMap state={@state}/> }
    <Cards
      boxes={@state.scene.boxes}
      lines={@state.lines}
      knobs={knobs}
      on.adjust={@state.adjust(value)}
    />
  </Figure>
}

// An example sets every number, so that its label is true whatever the reader has changed.
pub view Examples(shown: Scene, examples: [Example], on.pick: Scene) {
  <div class="examples" role="group" aria-label="Things to try">
    <span>"Try"</span>
    for example in examples key example.label {
      <button aria-pressed={shown == example.scene} on.click={on.pick(example.scene)}>
        {example.label}
      </button>
    }
  </div>
}
