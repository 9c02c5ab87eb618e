// The sum under a row, which accounts for every pixel of its container.
import ./row { Row }

pub view Tally(row: Row) {
  <p class="tally">
    for i, slot in row.slots key slot.box.kind {
      if i > 0 { " + " }
      <b class="term kind-{slot.box.kind.name}">"{slot.width()}"</b>
    }
    if row.gaps() > 0 { " + {row.gaps()} in gaps" }
    if row.spare() > 0 { " + " <b class="spare">"{row.spare()} spare"</b> }
    if row.overflow() > 0 { " − " <b class="overflow">"{row.overflow()} overflow"</b> }
    " = " <strong>"{row.container}"</strong>
  </p>
}
