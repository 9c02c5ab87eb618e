// Draws one row of boxes, with its spare space or overflow.
import icons { Icon }
import ./box { Box, Kind }
import ./placing { Justify, Placed }
import ./row { Row }
import ./scale { Scale }
import ./slot { Pot, Slot }
import ./words { signed }

// A row that leads to a next one is a thin strip, which shows a step on the way. `pot` is what
// was shared to make this row.
pub view Lane(
  row: Row,
  pot: Pot,
  scale: Scale,
  justify: Justify = :end,
  next: read Row? = none,
  is_too_much: Bool = false,
) {
  (is_final, placed) = (next is none, Placed { row, justify })

  <div class="lane" class.final={is_final} style.--words="{word_count(row.slots)}">
    for i, slot in row.slots key slot.box.kind {
      <div
        class="box kind-{slot.box.kind.name}"
        class.frozen={slot.is_frozen()}
        class.held={slot.is_held(pot)}
        class.crossed={placed.right_of(i) > row.container}
        class.zero={slot.width() == 0}
        style.--index="{i}"
        style.left="{scale.percent(placed.left_of(i))}%"
        style.width="{scale.percent(slot.width())}%"
      >
        if is_final and slot.box.side_padding > 0 { <Padding slot={slot}/> }
        if slot.moved > 0 and slot.mode == :growing {
          <div class="gain" style.width="{F64(slot.moved) * 100.0 / F64(slot.width())}%"></div>
        }
        if next is some(after) {
          <Strip slot={slot} is_held={slot.is_held(pot)} next={after.slots[i]}/>
        } else {
          <div class="face"><Face slot={slot} is_held={slot.is_held(pot)}/></div>
        }
      </div>
    }
    if placed.spread() > 0 { <WidenedGaps placed={placed} scale={scale}/> }
    if placed.before() > 0 {
      <div class="leftover spare" style.left="0" style.width="{scale.percent(placed.before())}%">
        <span>"{placed.before()} spare"</span>
      </div>
    }
    if placed.after() + row.overflow() > 0 {
      <Leftover placed={placed} scale={scale} has_label={is_final} is_too_much={is_too_much}/>
    }
    if is_final { <Words placed={placed} scale={scale}/> }
  </div>
}

fn word_count(slots: [Slot]) -> Int { slots.count(slot => slot.box.word > 0) }

view Padding(slot: Slot) {
  percent = F64(slot.box.side_padding) * 100.0 / F64(slot.width())

  <div class="padding" style.left="0" style.width="{percent}%"></div>
  <div class="padding" style.right="0" style.width="{percent}%"></div>
}

// Each word has a track of its own, since one may spill across the next.
view Words(placed: Placed, scale: Scale) {
  for i, slot in placed.row.slots key slot.box.kind {
    if slot.box.word == 0 { continue }
    <div
      class="word kind-{slot.box.kind.name}"
      style.--track="{word_count(placed.row.slots[..i])}"
      style.left="{scale.percent(placed.left_of(i) + slot.box.side_padding)}%"
      style.width="{scale.percent(slot.box.word)}%"
    >
      <div class="fits"><span>"word"</span></div>
      if slot.spill() > 0 {
        <div class="spill" style.width="{F64(slot.spill()) * 100.0 / F64(slot.box.word)}%">
          <span>"{slot.spill()} spill"</span>
        </div>
      }
    </div>
  }
}

// Says what the shapes in the finished row stand for.
pub view Legend(boxes: [Box]) {
  if boxes.any(box => box.side_padding > 0) { <li><i class="padding"></i>"padding"</li> }
  if boxes.any(box => box.word > 0) {
    <li><i class="fits"></i>"longest word"</li>
    <li><i class="spill"></i>"spill"</li>
  }
}

// The stretch between the last box's end and the container's edge. Its label hangs toward the
// middle of the figure, where there's room for it even if the stretch is a single pixel.
view Leftover(placed: Placed, scale: Scale, has_label: Bool, is_too_much: Bool) {
  row = placed.row
  (left, pixels) = (scale.percent(row.container - placed.after()), placed.after() + row.overflow())
  word: Literal = if is_too_much {
    "too-much"
  } else if row.spare() > 0 {
    "spare"
  } else {
    "overflow"
  }

  <div
    class="leftover {word}"
    class.far={left > 50.0}
    class.second={placed.before() > 0}
    style.left="{left}%"
    style.width="{scale.percent(pixels)}%"
    style.--container="{F64(row.container) * 100.0 / F64(pixels)}%"
  >
    if has_label { <span>"{pixels} {word}"</span> }
  </div>
}

view WidenedGaps(placed: Placed, scale: Scale) {
  for i in 1..placed.row.slots.size {
    width = placed.gap_before(i)
    if width == placed.row.gap { continue }
    <div
      class="widened"
      class.hundreds={width >= 100}
      style.left="{scale.percent(placed.right_of(i - 1))}%"
      style.width="{scale.percent(width)}%"
    >
      <span>"{width}"</span>
    </div>
  }
}

view Face(slot: Slot, is_held: Bool) {
  if slot.moved > 0 {
    <span class="change">{signed(slot.width() - slot.box.preferred_width())}</span>
  }
  <span class="name">
    if slot.is_frozen() {
      <Icon name={icons.snowflake}/>
    } else if is_held {
      <Icon name={icons.lock}/>
    } else {
      <KindIcon kind={slot.box.kind}/>
    }
    <span>{slot.box.name()}</span>
  </span>
  <b class="width">"{slot.width()}"</b>
}

// The label keeps to the part of the box that the next round's slice doesn't cover.
view Strip(slot: Slot, is_held: Bool, next: Slot) {
  kept = if next.width() < slot.width() { F64(next.width()) / F64(slot.width()) } else { 1.0 }

  <div class="label" style.width="{kept * 100.0}%">
    if slot.is_frozen() { <Icon name={icons.snowflake}/> }
    if is_held { <Icon name={icons.lock}/> }
    <b class="width">"{slot.width()}"</b>
  </div>
}

pub view KindIcon(kind: Kind) {
  match kind {
    :logo => <Icon name={icons.gem}/>
    :menu => <Icon name={icons.menu}/>
    :search => <Icon name={icons.search}/>
    :photo => <Icon name={icons.image}/>
    :story => <Icon name={icons.book_open}/>
    :cart => <Icon name={icons.shopping_cart}/>
  }
}
