// A scene's CSS, and a row that the browser itself lays out with those same properties.
import extra/code_view
import ./scene { Scene }
import ./stylesheet { stylesheet_for }

pub view RealRow(scene: Scene) {
  <p>
    "Don’t take our word for it. Your browser lays out this row itself, at full size, by the rules below."
  </p>
  <div class="scroller" tabindex="0" role="group" aria-label="The browser's own row">
    <div
      class="real-row"
      class.wraps={scene.wraps}
      style.width="{scene.container}px"
      style.gap="{scene.gap}px"
    >
      for box in scene.boxes {
        <div
          class="kind-{box.kind.name}"
          style.flex="{box.appetite} {box.give} {box.preferred_width()}px"
          style.min-width="{box.minimum_width()}px"
          style.max-width="{box.maximum}px"
        >
          {box.name()}
        </div>
      }
    </div>
  </div>
  <code_view.Code text={stylesheet_for(scene)} title="row.css" line_numbers={false}/>
}
