// Writes a scene as text for an address, as in "760_10_wrap_menu-120-100-160-1-1", and reads it
// back.
import ./box { Box, Factor, Kind, Pixels, Setting }
import ./row { Container, Gap }
import ./scene { Boxes, Scene }

pub fn write(scene: Scene) -> Text {
  flow = if scene.wraps { "wrap" } else { "nowrap" }
  "{scene.container}_{scene.gap}_{flow}_{scene.boxes.map(write_box).join("_")}"
}

fn write_box(box: Box) -> Text {
  "{box.kind.name}-{box.preferred}-{box.minimum}-{box.maximum}-{box.appetite}-{box.give}"
}

// Anyone can edit an address, so this refuses any scene that the page couldn't have made.
pub fn parse(text: Str) -> Scene? {
  claim never panics

  parts = text.split('_').list()
  [container, gap, flow, ..] = parts else return none
  if flow is not "wrap" | "nowrap" { return none }
  var boxes = List<Box>()
  for part in parts[3..] { boxes.push(try parse_box(part)) }

  Scene {
    boxes: try Boxes.of(boxes),
    container: try Container.of(try container.to_int()),
    gap: try Gap.of(try gap.to_int()),
    wraps: flow == "wrap",
  }
}

fn parse_box(text: Str) -> Box? {
  [name, wanted, least, most, appetite, give] = text.split('-').list() else return none
  (preferred, minimum, maximum) = (try pixels(wanted), try pixels(least), try pixels(most))
  if minimum > maximum { return none }
  kind = try Kind.from_name(name)
  Box { kind, preferred, minimum, maximum, appetite: try factor(appetite), give: try factor(give) }
}

fn pixels(text: Str) -> Pixels? { Pixels.of(try text.to_int()) }

fn factor(text: Str) -> Factor? { Factor.of(try text.to_int()) }
