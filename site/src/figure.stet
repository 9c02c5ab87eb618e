// One scene to play with.
import ./box { Setting }
import ./cards { Cards }
import ./scale { Scale }
import ./scene { Scene }
import ./stage { Stage }
import ./tally { Tally }

pub view Figure(edit scene: Scene, knobs: [Setting] = []) {
  live lines = @scene.lines()
  live scale = Scale(@scene)

  <figure class="figure">
    <Stage
      lines={@lines}
      container={@scene.container}
      scale={@scale}
      on.resize={@scene.container = value}
    />
    <div class="tallies">
      for i, line in @lines key i { <Tally row={line.end}/> }
    </div>
    <Cards
      boxes={@scene.boxes}
      lines={@lines}
      knobs={knobs}
      on.adjust={@scene = @scene.adjusted(value)}
    />
  </figure>
}
