// The CSS and the HTML that make a browser lay out a scene's boxes.
import ./box { Box, Pixels }
import ./scene { Scene }

const safe_remark = "/* safe: a row that overflows still starts at the left edge */"

pub fn stylesheet_for(scene: Scene) -> Text {
  wrapping = if scene.wraps { " flex-wrap: wrap;" } else { "" }
  placing = if scene.justify == :end { "" } else { " justify-content: {scene.justify.css};" }
  remarks: List<Text> = if scene.justify == :center { [safe_remark] } else { [] }
  rules: List<Text> = [
    ".row \{ display: flex;{wrapping} gap: {scene.gap}px;{placing} }",
    ".row > * \{ box-sizing: border-box; }",
    "",
    "/* flex: appetite, give, preferred width */",
  ]

  (remarks + rules + scene.boxes.map(rule_for)).join("\n")
}

// A minimum of 0 is written too, since a browser would otherwise choose one from the box's content.
fn rule_for(box: Box) -> Text {
  flex = "flex: {box.appetite} {box.give} {length(box.preferred)};"
  maximum = if box.has_maximum() { " max-width: {box.maximum}px;" } else { "" }
  padding = if box.side_padding > 0 { " padding: 0 {box.side_padding}px;" } else { "" }
  ".{box.kind.name} \{ {flex} min-width: {length(box.minimum)};{maximum}{padding} }"
}

fn length(width: Pixels?) -> Text { width.map(it => "{it}px") else "auto" }

// No text has the same width in every font, but a grid's column can have just the two widths that
// matter. real_row.css has the same one.
const stand_in_rules: List<Text> = [
  "<style>",
  "  /* A stand-in is as wide as its content, and can be squeezed down to its longest word. */",
  `  .stand-in { display: grid; grid: 40px / minmax(var(--word), var(--content)); }`,
  `  .stand-in::before { content: ""; background: linear-gradient(90deg, #888 var(--word), #ddd 0); }`,
  `  .row > * { outline: 1px solid; }`,
  "</style>",
]

pub fn html_for(scene: Scene) -> Text {
  var lines: List<Text> = ["<div class=\"row\" style=\"width: {scene.container}px\">"]
  for box in scene.boxes {
    widths = "--content: {box.content}px; --word: {box.word}px"
    stand_in = "<div class=\"stand-in\" style=\"{widths}\"></div>"
    lines.push("  <div class=\"{box.kind.name}\">{stand_in}</div>")
  }

  (lines + ["</div>", ""] + stand_in_rules).join("\n")
}

test "each setting goes to its own property" {
  boxes = [
    Box { kind: :menu, minimum: 100, preferred: 120, maximum: 160, appetite: 2, give: 3 },
    Box { kind: :story, preferred: 300 },
  ]
  lines = stylesheet_for(Scene { boxes, container: 500, gap: 8, wraps: true }).lines()
  expect lines[0] == `.row { display: flex; flex-wrap: wrap; gap: 8px; }`
  expect lines[4] == `.menu { flex: 2 3 120px; min-width: 100px; max-width: 160px; }`
  expect lines[5] == `.story { flex: 1 1 300px; min-width: 0px; }`
}

test "leftover space is only mentioned if it isn't at the end" {
  scene = Scene { boxes: [Box { kind: :menu, preferred: 120 }], container: 500 }
  usual = stylesheet_for(scene).lines()
  expect usual[0] == `.row { display: flex; gap: 10px; }`
  expect stylesheet_for(Scene { ..scene, justify: :between }).lines()
    == [`.row { display: flex; gap: 10px; justify-content: space-between; }`] + usual[1..]
  expect stylesheet_for(Scene { ..scene, justify: :center }).lines()[1..]
    == [`.row { display: flex; gap: 10px; justify-content: safe center; }`] + usual[1..]
}

test "auto is written as auto, and a typed number as it was typed" {
  menu = Box {
    kind: :menu,
    preferred: none,
    minimum: none,
    content: 120,
    word: 60,
    side_padding: 10,
  }

  scene = Scene {
    boxes: [menu, Box { kind: :story, preferred: 5, side_padding: 30 }],
    container: 500,
  }

  expect stylesheet_for(scene).lines()[4..] == [
    `.menu { flex: 1 1 auto; min-width: auto; padding: 0 10px; }`,
    `.story { flex: 1 1 5px; min-width: 0px; padding: 0 30px; }`,
  ]
  expect html_for(scene).lines()[..2] == [
    `<div class="row" style="width: 500px">`,
    `  <div class="menu"><div class="stand-in" style="--content: 120px; --word: 60px"></div></div>`,
  ]
}
