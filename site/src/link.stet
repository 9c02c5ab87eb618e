// Writes a scene as text for an address, as in "760_10_wrap_menu-120-100-160-1-1", and reads it
// back. Leftover space that isn't at the end is written after the wrapping, as in "wrap-center".
import ./box { Box, Content, Factor, Kind, Padding, Pixels }
import ./placing { Justify }
import ./row { Container, Gap }
import ./scene { Boxes, Scene }

pub fn write(scene: Scene) -> Text {
  var flow: Text = if scene.wraps { "wrap" } else { "nowrap" }
  if scene.justify != :end { flow += "-{scene.justify.name}" }
  "{scene.container}_{scene.gap}_{flow}_{scene.boxes.map(write_box).join("_")}"
}

// The content, the longest word and the padding come last, and are left out for an empty box.
fn write_box(box: Box) -> Text {
  widths = "{write_width(box.preferred)}-{write_width(box.minimum)}-{box.maximum}"
  text = "{box.kind.name}-{widths}-{box.appetite}-{box.give}"
  if box.content == 0 and box.side_padding == 0 { return text }
  "{text}-{box.content}-{box.word}-{box.side_padding}"
}

fn write_width(width: Pixels?) -> Text { width.map(it => "{it}") else "auto" }

// Anyone can edit an address, so this refuses any scene that the page couldn't have made.
pub fn parse(text: Str) -> Scene? {
  claim never panics

  parts = text.split('_').list()
  [container, gap, flow, ..] = parts else return none
  (wrapping, choice) = flow.cut('-')
  if wrapping is not "wrap" | "nowrap" { return none }
  var boxes = List<Box>()
  for part in parts[3..] { boxes.push(try parse_box(part)) }

  Scene {
    boxes: try Boxes.of(boxes),
    container: try Container.of(try container.to_int()),
    gap: try Gap.of(try gap.to_int()),
    wraps: wrapping == "wrap",
    justify: if choice is some(name) { try Justify.from_name(name) } else { :end },
  }
}

fn parse_box(text: Str) -> Box? {
  parts = text.split('-').list()
  [name, wanted, least, most, appetite, give, ..] = parts else return none
  preferred: Pixels? = if wanted == "auto" { none } else { try pixels(wanted) }
  minimum: Pixels? = if least == "auto" { none } else { try pixels(least) }
  maximum = try pixels(most)
  (content, word, side_padding) = try parse_inside(parts[6..])
  if (minimum else 0) > maximum or 2 * side_padding > maximum or word > content { return none }
  Box {
    kind: try Kind.from_name(name),
    preferred,
    minimum,
    maximum,
    appetite: try factor(appetite),
    give: try factor(give),
    content,
    word,
    side_padding,
  }
}

fn parse_inside(parts: [Str]) -> (Content, Content, Padding)? {
  if parts.is_empty() { return (0, 0, 0) }
  [content, word, padding] = parts else return none
  (
    try Content.of(try content.to_int()),
    try Content.of(try word.to_int()),
    try Padding.of(try padding.to_int()),
  )
}

fn pixels(text: Str) -> Pixels? { Pixels.of(try text.to_int()) }

fn factor(text: Str) -> Factor? { Factor.of(try text.to_int()) }
