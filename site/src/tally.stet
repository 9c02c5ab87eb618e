// The sum under a row, which accounts for every pixel of its container.
import ./placing { Placed }

pub view Tally(placed: Placed) {
  row = placed.row

  <p class="tally">
    for i, slot in row.slots key slot.box.kind {
      if i > 0 { " + " }
      <b class="term kind-{slot.box.kind.name}">"{slot.width()}"</b>
    }
    if placed.gaps() > 0 { " + {placed.gaps()} in gaps" }
    if placed.spare() > 0 { " + " <b class="spare">"{placed.spare()} spare"</b> }
    if row.overflow() > 0 { " − " <b class="overflow">"{row.overflow()} overflow"</b> }
    " = " <strong>"{row.container}"</strong>
  </p>
}
