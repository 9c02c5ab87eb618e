// Readers have shared links to their rows, so what those show mustn't drift.
import codec
import random
import sha256
import ./box { Kind, widest }
import ./captions { round_caption, start_caption }
import ./explanation { explain, headline }
import ./link
import ./marks { marks_of }
import ./placing { Placed }
import ./reason { reason_for }
import ./scene { Scene }
import ./slices { slices_between }

// In the first links, every preferred width was within its limits. Later ones were free of them.
// Round numbers make for ties.
fn old_link(seed: Int, is_free: Bool = false) -> Text {
  var rng = random.new(seed)
  (count, unit) = (1 + rng.below(6), [1, 10, 50][rng.below(3)])
  steps = widest / count / unit + 1
  var text = "{100 + rng.below(800 / unit + 1) * unit}_{rng.below(3) * 10}"
  text += if rng.chance(0.3) { "_wrap" } else { "_nowrap" }
  for kind in Kind.all[..count] {
    var preferred = rng.below(steps) * unit
    minimum = rng.below(preferred / unit + 1) * unit
    maximum = min(preferred + rng.below(steps) * unit, widest)
    if is_free {
      preferred = min(rng.below(steps) * unit * rng.below(3), widest)
    }

    text += "_{kind.name}-{preferred}-{minimum}-{maximum}-{rng.below(4)}-{rng.below(4)}"
  }

  text
}

fn all_that_shows(scene: Scene) -> List<Text> {
  expect scene.justify == :end
  var shown = marks_of(scene).map(it => "{it.below.join(";")} < {it.width} < {it.above.join(";")}")
  for line in scene.lines() {
    shown.push(start_caption(line))
    for round, row in line.rounds {
      shown.push(round_caption(line, round))
      shown += slices_between(line.before(round), Placed.packed(row))
        .map(it => "{it.size} {it.from} {it.to}")
      shown += row.slots.map(slot => "{slot.width()} {slot.is_frozen()}")
    }

    for i, slot in line.end.slots {
      shown.push("{slot.width()} {headline(reason_for(line, i))} {explain(line, i)}")
    }
  }

  shown
}

// If you reword a sentence, compare `shown` before and after, and only then change the digest.
test "300 old links keep their widths, rounds, reasons and marks" {
  set_time_limit(2m)
  var shown = List<Text>()
  for seed in 0..300 { shown += all_that_shows(try link.parse(old_link(seed))) }
  expect codec.hex(sha256.sha256(shown.join("\n"))[..8]) == "5ccbb7a0abf54ab4"
}

test "so do 300 whose preferred widths may be outside their limits" {
  set_time_limit(2m)
  var shown = List<Text>()
  for seed in 300..600 {
    shown += all_that_shows(try link.parse(old_link(seed, is_free: true)))
  }

  expect codec.hex(sha256.sha256(shown.join("\n"))[..8]) == "3d36208e1d25a6ac"
}
