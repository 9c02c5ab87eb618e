// A scene's CSS and HTML, and a row that the browser itself lays out from the same ones.
import extra/code_view
import ./scene { Scene }
import ./stylesheet { html_for, stylesheet_for }

pub view RealRow(scene: Scene) {
  <p>
    "Don’t take our word for it. Your browser lays out this row itself, at full size, by the rules below. "
    "A bar stands in for a box’s content, and begins with its longest word."
  </p>
  <div class="scroller" tabindex="0" role="group" aria-label="The browser's own row">
    <div
      class="real-row"
      class.wraps={scene.wraps}
      style.width="{scene.container}px"
      style.gap="{scene.gap}px"
      style.justify-content={scene.justify.css}
    >
      for box in scene.boxes {
        <div
          class="kind-{box.kind.name}"
          style.flex-grow="{box.appetite}"
          style.flex-shrink="{box.give}"
          style.flex-basis={if box.preferred is some(typed) { "{typed}px" } else { "auto" }}
          style.min-width={if box.minimum is some(typed) { "{typed}px" } else { "auto" }}
          style.padding="0 {box.side_padding}px"
          style.max-width="{box.maximum}px"
        >
          <span>{box.name()}</span>
          <div class="stand-in" style.--content="{box.content}px" style.--word="{box.word}px"></div>
        </div>
      }
    </div>
  </div>
  <code_view.Code text={stylesheet_for(scene)} title="row.css" line_numbers={false}/>
  <p>"To try it in a page of your own, use this HTML with it."</p>
  <code_view.Code text={html_for(scene)} title="row.html" line_numbers={false}/>
}
