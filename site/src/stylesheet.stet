// The CSS that makes a browser lay out a scene's boxes.
import ./box { Box, Pixels }
import ./scene { Scene }

pub fn stylesheet_for(scene: Scene) -> Text {
  wrapping = if scene.wraps { " flex-wrap: wrap;" } else { "" }
  rules: List<Text> = [
    ".row \{ display: flex;{wrapping} gap: {scene.gap}px; }",
    ".row > * \{ box-sizing: border-box; }",
    "",
    "/* flex: appetite, give, preferred width */",
  ]

  (rules + scene.boxes.map(rule_for)).join("\n")
}

// A minimum of 0 is written too, since a browser would otherwise choose one from the box's content.
fn rule_for(box: Box) -> Text {
  flex = "flex: {box.appetite} {box.give} {length(box.preferred)};"
  maximum = if box.has_maximum() { " max-width: {box.maximum}px;" } else { "" }
  ".{box.kind.name} \{ {flex} min-width: {length(box.minimum)};{maximum} }"
}

fn length(width: Pixels?) -> Text { width.map(it => "{it}px") else "auto" }

test "each setting goes to its own property" {
  boxes = [
    Box { kind: :menu, minimum: 100, preferred: 120, maximum: 160, appetite: 2, give: 3 },
    Box { kind: :story, preferred: 300 },
  ]
  lines = stylesheet_for(Scene { boxes, container: 500, gap: 8, wraps: true }).lines()
  expect lines[0] == `.row { display: flex; flex-wrap: wrap; gap: 8px; }`
  expect lines[4] == `.menu { flex: 2 3 120px; min-width: 100px; max-width: 160px; }`
  expect lines[5] == `.story { flex: 1 1 300px; min-width: 0px; }`
}
