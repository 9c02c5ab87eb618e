// Draws one row of boxes: a thin strip for each step of the sharing, and then the finished row.
import icons { Icon }
import ./box { Box, Kind }
import ./placing { Placed }
import ./row { Row }
import ./scale { Scale }
import ./slot { Pot, Slot }
import ./words { signed }

// A step on the way to the `next` row. `pot` is what was shared to make this one.
pub view Strip(row: Row, next: Row, pot: Pot, scale: Scale, is_too_much: Bool = false) {
  placed = Placed.packed(row)

  <div class="lane">
    for i, slot in row.slots key slot.box.kind {
      <BoxShape placed={placed} index={i} pot={pot} scale={scale}>
        <Gain slot={slot}/>
        <StripLabel slot={slot} is_held={slot.is_held(pot)} next={next.slots[i]}/>
      </BoxShape>
    }
    if row.misfit() > 0 {
      <Stretch
        kind={if is_too_much { :too_much } else if row.spare() > 0 { :spare } else { :overflow }}
        left={row.container - row.spare()}
        pixels={row.misfit()}
        scale={scale}
        has_label={false}
      />
    }
  </div>
}

// `pot` is what was shared last.
pub view FinishedRow(placed: Placed, pot: Pot, scale: Scale) {
  (row, before, after) = (placed.row, placed.before(), placed.after())

  <div class="lane final" style.--words="{word_count(row.slots)}">
    for i, slot in row.slots key slot.box.kind {
      <BoxShape placed={placed} index={i} pot={pot} scale={scale}>
        if slot.box.side_padding > 0 { <Padding slot={slot}/> }
        <Gain slot={slot}/>
        <Face slot={slot} is_held={slot.is_held(pot)}/>
      </BoxShape>
    }
    if placed.spread() > 0 { <WidenedGaps placed={placed} scale={scale}/> }
    if before > 0 {
      <Stretch kind={:spare} left={0} pixels={before} scale={scale}/>
    }
    if after > 0 {
      <Stretch kind={:spare} left={row.container - after} pixels={after} scale={scale}/>
    }
    if row.overflow() > 0 {
      <Stretch kind={:overflow} left={row.container} pixels={row.overflow()} scale={scale}/>
    }
    <Words placed={placed} scale={scale}/>
  </div>
}

view BoxShape(placed: Placed, index: Int, pot: Pot, scale: Scale, children: view()) {
  slot = placed.row.slots[index]

  <div
    class="box kind-{slot.box.kind.name}"
    class.frozen={slot.is_frozen()}
    class.held={slot.is_held(pot)}
    class.crossed={placed.right_of(index) > placed.row.container}
    class.zero={slot.width() == 0}
    style.--index="{index}"
    style.left="{scale.percent(placed.left_of(index))}%"
    style.width="{scale.percent(slot.width())}%"
  >
    children()
  </div>
}

view Gain(slot: Slot) {
  if slot.moved > 0 and slot.mode == :growing {
    <div class="gain" style.width="{F64(slot.moved) * 100.0 / F64(slot.width())}%"></div>
  }
}

fn word_count(slots: [Slot]) -> Int { slots.count(slot => slot.box.word > 0) }

view Padding(slot: Slot) {
  percent = F64(slot.box.side_padding) * 100.0 / F64(slot.width())

  <div class="padding" style.left="0" style.width="{percent}%"></div>
  <div class="padding" style.right="0" style.width="{percent}%"></div>
}

// Each word has a track of its own, since one may spill across the next.
view Words(placed: Placed, scale: Scale) {
  for i, slot in placed.row.slots key slot.box.kind {
    if slot.box.word == 0 { continue }
    <div
      class="word kind-{slot.box.kind.name}"
      style.--track="{word_count(placed.row.slots[..i])}"
      style.left="{scale.percent(placed.left_of(i) + slot.box.side_padding)}%"
      style.width="{scale.percent(slot.box.word)}%"
    >
      <div class="fits"><span>"word"</span></div>
      if slot.spill() > 0 {
        <div class="spill" style.width="{F64(slot.spill()) * 100.0 / F64(slot.box.word)}%">
          <span>"{slot.spill()} spill"</span>
        </div>
      }
    </div>
  }
}

// Says what the shapes in the finished row stand for.
pub view Legend(boxes: [Box]) {
  if boxes.any(box => box.side_padding > 0) { <li><i class="padding"></i>"padding"</li> }
  if boxes.any(box => box.word > 0) {
    <li><i class="fits"></i>"longest word"</li>
    <li><i class="spill"></i>"spill"</li>
  }
}

// `too_much` is what a round has handed out, or cut, beyond what there was to share.
table StretchKind | word: Literal {
  spare           | "spare"
  overflow        | "overflow"
  too_much        | "too-much"
}

// What lies between the boxes and an edge of the container. Its label hangs toward the middle of
// the figure, where there's room for it even if the stretch is a single pixel.
view Stretch(kind: StretchKind, left: Int, pixels: Int, scale: Scale, has_label: Bool = true) {
  <div
    class="stretch {kind.word}"
    class.far={scale.percent(left) > 50.0}
    style.left="{scale.percent(left)}%"
    style.width="{scale.percent(pixels)}%"
    style.--right="{F64(left + pixels) * 100.0 / F64(pixels)}%"
  >
    if has_label { <span>"{pixels} {kind.word}"</span> }
  </div>
}

view WidenedGaps(placed: Placed, scale: Scale) {
  for i in 1..placed.row.slots.size {
    width = placed.gap_before(i)
    if width == placed.row.gap { continue }
    <div
      class="widened"
      class.hundreds={width >= 100}
      style.left="{scale.percent(placed.right_of(i - 1))}%"
      style.width="{scale.percent(width)}%"
    >
      <span>"{width}"</span>
    </div>
  }
}

view Face(slot: Slot, is_held: Bool) {
  <div class="face">
    if slot.moved > 0 {
      <span class="change">{signed(slot.width() - slot.box.preferred_width())}</span>
    }
    <span class="name">
      if slot.is_frozen() {
        <Icon name={icons.snowflake}/>
      } else if is_held {
        <Icon name={icons.lock}/>
      } else {
        <KindIcon kind={slot.box.kind}/>
      }
      <span>{slot.box.name()}</span>
    </span>
    <b class="width">"{slot.width()}"</b>
  </div>
}

// The label keeps to the part of the box that the next round's slice doesn't cover.
view StripLabel(slot: Slot, is_held: Bool, next: Slot) {
  kept = if next.width() < slot.width() { F64(next.width()) / F64(slot.width()) } else { 1.0 }

  <div class="label" style.width="{kept * 100.0}%">
    if slot.is_frozen() { <Icon name={icons.snowflake}/> }
    if is_held { <Icon name={icons.lock}/> }
    <b class="width">"{slot.width()}"</b>
  </div>
}

pub view KindIcon(kind: Kind) {
  match kind {
    :logo => <Icon name={icons.gem}/>
    :menu => <Icon name={icons.menu}/>
    :search => <Icon name={icons.search}/>
    :photo => <Icon name={icons.image}/>
    :story => <Icon name={icons.book_open}/>
    :cart => <Icon name={icons.shopping_cart}/>
  }
}
