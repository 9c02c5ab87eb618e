// Scenes for the tests that try many rows.
import random
import ./box { Box, Kind, narrowest, widest, widest_content, widest_padding }
import ./line { wanted_width }
import ./row { Container, Gap, widest_gap }
import ./scene { Scene }

type Few = List<Box> where 1 <= it.size <= Kind.all.size

// A generated Scene seldom has many boxes, since their kinds have to differ. So a test takes one of
// these. Raw numbers lean toward the extremes, and seeded ones toward rows with several rounds.
pub type Sample =
  | raw(boxes: Few, container: Container, gap: Gap, wraps: Bool)
  | seeded(u32)
  | tied(u32)
  | outside(u32)
  | filled(u32)

pub fn Sample.scene(self) -> Scene {
  match self {
    :raw(boxes, container, gap, wraps) => {
      renamed = List.filled_by(boxes.size, i => Box { ..boxes[i], kind: Kind.all[i] })
      Scene { boxes: renamed, container, gap, wraps }
    }
    :seeded(seed) => random_scene(seed)
    :tied(seed) => tied_scene(seed)
    :outside(seed) => outside_scene(seed)
    :filled(seed) => filled_scene(seed)
  }
}

// A wrapping row with so few different widths that several lines change at the same pixel.
fn tied_scene(seed: Int) -> Scene {
  var rng = random.new(seed), boxes = List<Box>()
  for kind in Kind.all {
    preferred = [60, 60, 61, 120, 121][rng.below(5)]
    box = random_box(edit rng, kind, 120)
    (minimum, maximum) = (min(box.get(:minimum), preferred), max(box.maximum, preferred))
    boxes.push(Box { ..box, minimum, preferred, maximum })
  }

  Scene { boxes, container: 119 + rng.below(4), gap: 0, wraps: true }
}

// A row whose limits are near enough to its preferred widths to matter.
pub fn random_scene(seed: Int) -> Scene {
  var rng = random.new(seed), boxes = List<Box>()
  count = 1 + rng.below(Kind.all.size)
  for kind in rng.sample(Kind.all, count) { boxes.push(random_box(edit rng, kind, widest / count)) }
  gap = up_to(edit rng, widest_gap)
  var container = narrowest + up_to(edit rng, widest - narrowest)

  // Some are within a pixel of an exact fit, or of a line break.
  if rng.chance(0.2) {
    fit = wanted_width(boxes[..1 + rng.below(count)], gap)
    container = (fit - 1 + rng.below(3)).clamp(narrowest, widest)
  }

  Scene { boxes, container, gap, wraps: rng.chance(0.35) }
}

// A row in which many preferred widths are outside their limits. Half of these rows have only round
// numbers, so that minimums and maximums sometimes tie.
pub fn outside_scene(seed: Int) -> Scene {
  var rng = random.new(seed + 1), boxes = List<Box>()
  (scene, unit) = (random_scene(seed), [1, 50][rng.below(2)])
  for box in scene.boxes {
    preferred = match rng.below(5) {
      0 => box.get(:preferred)
      1 | 2 => up_to(edit rng, box.get(:minimum))
      else => min(box.maximum + up_to(edit rng, box.maximum), widest)
    }

    (minimum, maximum) = (box.get(:minimum) / unit * unit, box.maximum / unit * unit)
    boxes.push(Box { ..box, minimum, preferred: preferred / unit * unit, maximum })
  }

  Scene { ..scene, boxes, container: scene.container / unit * unit, gap: scene.gap / unit * unit }
}

// A row with something inside most of its boxes. Some of their numbers equal their padding.
pub fn filled_scene(seed: Int) -> Scene {
  var rng = random.new(seed + 2), boxes = List<Box>()
  scene = if rng.chance(0.5) { random_scene(seed) } else { outside_scene(seed) }
  for box in scene.boxes {
    side_padding = if rng.chance(0.3) {
      0
    } else {
      min(up_to(edit rng, widest_padding), box.maximum / 2)
    }

    content = up_to(edit rng, min(1200 / scene.boxes.size, widest_content))
    var filled = Box { ..box, content, word: up_to(edit rng, content), side_padding }
    if rng.chance(0.4) { filled.preferred = none }
    if rng.chance(0.5) { filled.minimum = none }
    if rng.chance(0.1) { filled.preferred = 2 * side_padding }
    if rng.chance(0.1) { filled.minimum = 2 * side_padding }
    boxes.push(filled)
  }

  Scene { ..scene, boxes }
}

fn random_box(edit rng: random.Rng, kind: Kind, size: Int) -> Box {
  preferred = up_to(edit rng, size)
  minimum = up_to(edit rng, preferred)
  maximum = if rng.chance(0.25) { widest } else { min(preferred + up_to(edit rng, size), widest) }
  Box { kind, preferred, minimum, maximum, appetite: rng.below(6), give: rng.below(6) }
}

// Each end of the range comes up about one time in ten.
fn up_to(edit rng: random.Rng, most: Int) -> Int {
  match rng.below(10) {
    0 => 0
    1 => most
    else => rng.below(most + 1)
  }
}
