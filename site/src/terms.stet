// The words that differ between a line that grows and one that shrinks.
import ./slot { Mode }

pub data Terms {
  // The line, and its space.
  space: Literal,
  misfit: Literal,

  // What a box does.
  change: Literal,
  move: Literal,
  moves: Literal,
  moved: Literal,
  weight: Literal,

  // What a round does.
  task: Literal,
  done: Literal,
  does: Literal,
  undo: Literal,
}

const growing = Terms {
  space: "spare",
  misfit: "has space left over",
  change: "grow",
  move: "take",
  moves: "takes",
  moved: "took",
  weight: "appetite",
  task: "share",
  done: "given",
  does: "hands out",
  undo: "take back",
}

const shrinking = Terms {
  space: "missing",
  misfit: "overflows",
  change: "shrink",
  move: "give up",
  moves: "gives up",
  moved: "gave up",
  weight: "give × preferred width",
  task: "cut",
  done: "cut",
  does: "cuts",
  undo: "give back",
}

// A line that fits shares nothing, so its sentences use none of these.
pub fn terms_for(mode: Mode) -> Terms {
  if mode == :shrinking { shrinking } else { growing }
}
