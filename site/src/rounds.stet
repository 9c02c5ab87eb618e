// Draws how a line came to be: its starting widths, and then the slices that each round moves.
import ./captions { idle_caption, leftover_caption, round_caption, start_caption }
import ./lane { FinishedRow, Strip }
import ./line { Line }
import ./placing { Placed }
import ./row { Row }
import ./scale { Scale }
import ./slices { Slice, slices_between }
import ./slot { Pot, pot_of }

// Before the first round, every share is 0.
const nothing_yet = Pot { pixels: 0, weight: 1 }

pub view Rounds(line: Line, finished: Placed, scale: Scale, replayed: Int?) {
  is_plain = line.boxes().all(box => box.starting_limit() is none)

  <div class="rounds">
    <Caption
      title={if is_plain { "Preferred widths" } else { "Starting widths" }}
      words={start_caption(line)}
    />
    <Wishes start={line.start} scale={scale}/>
    <Strip
      row={line.start}
      next={line.rounds.first() else line.end}
      pot={nothing_yet}
      scale={scale}
    />
    for round, row in line.rounds key round {
      is_last = round + 1 == line.rounds.size
      <Round
        line={line}
        round={round}
        after={if is_last { finished } else { Placed.packed(row) }}
        scale={scale}
        is_playing={replayed == round}
      />
      if not is_last {
        <Strip
          row={row}
          next={line.rounds[round + 1]}
          pot={pot_of(line.before(round).slots, line.amount)}
          scale={scale}
          is_too_much={line.too_much(row) > 0}
        />
      }
    }
    if line.rounds.is_empty() {
      <div class="round">
        <Caption title="No rounds" words={idle_caption(line)}/>
        <LeftoverCaption placed={finished}/>
      </div>
    }
    <FinishedRow placed={finished} pot={line.pot} scale={scale}/>
  </div>
}

pub view LeftoverCaption(placed: Placed) {
  if leftover_caption(placed) is some(words) {
    <Caption class="placing" title="Leftover space" words={words}/>
  }
}

view Caption(title: Str, words: Str, ...p) {
  <p class="caption" ...><span><b>{title}</b> " {words}"</span></p>
}

// For each box that a limit keeps from its preferred width, a ruler of that width.
view Wishes(start: Row, scale: Scale) {
  for i, slot in start.slots key slot.box.kind {
    (box, asked) = (slot.box, slot.box.get(:preferred))
    limit = box.starting_limit() else continue
    verb = if limit == :word { "holds it at" } else { "is" }
    <div class="wish kind-{box.kind.name}" style.--left="{scale.percent(start.left_of(i))}%">
      <p>
        <span>"{box.name()} prefers {asked}, but its {limit.label} {verb} {slot.width()}"</span>
      </p>
      <div class="ruler" style.width="{scale.percent(asked)}%"></div>
    </div>
  }
}

// `after` is the row that the round leads to, as it's drawn below.
view Round(line: Line, round: Int, after: Placed, scale: Scale, is_playing: Bool) {
  live moving = slices_between(line.before(round), after)
  live is_undoing = line.too_much(line.before(round)) > 0
  live is_cutting = (line.mode() == :shrinking) != @is_undoing

  <div class="round" class.cutting={@is_cutting} class.playing={is_playing}>
    <svg viewBox="0 0 {scale.span} 3" preserveAspectRatio="none" aria-hidden="true">
      for slice in @moving { <path class="kind-{slice.kind.name}" d={ribbon(slice)}/> }
    </svg>
    for slice in @moving {
      <div
        class="slice kind-{slice.kind.name}"
        class.cut={slice.is_cut}
        class.crossed={slice.from <= line.end.container <= slice.from + slice.size}
        style.left="{scale.percent(slice.from)}%"
        style.--to="{scale.percent(slice.to)}%"
        style.width="{scale.percent(slice.size)}%"
      >
        <div class="size"><span>"{slice.size}"</span></div>
      </div>
    }
    <Caption title="Round {round + 1}" words={round_caption(line, round)}/>
    <LeftoverCaption placed={after}/>
  </div>
}

// A band as wide as the slice, which curves from where it was to where it goes.
fn ribbon(slice: Slice) -> Text {
  (from, to, size) = (slice.from, slice.to, slice.size)
  down = "M{from} 0 C{from} 1 {to} 2 {to} 3"
  "{down} h{size} C{to + size} 2 {from + size} 1 {from + size} 0 Z"
}
