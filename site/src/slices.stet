// The slices of space that move in one round.
import ./box { Kind }
import ./placing { Placed }
import ./row { Row }

// `from` and `to` are the slice's left edge before the round and after it.
pub data Slice { key kind: Kind, size: Int, is_cut: Bool, from: Int, to: Int }

// A slice that a box gains comes from past the end of the row, and goes to the end of that box. One
// that's cut goes the other way.
pub fn slices_between(before: Row, after: Placed) -> List<Slice> {
  var found = List<Slice>(), source = before.used(), exit = after.row.used()
  for i, slot in after.row.slots {
    change = slot.width() - before.slots[i].width()
    (kind, size) = (slot.box.kind, change.abs())
    if change > 0 {
      found.push(Slice { kind, size, is_cut: false, from: source, to: after.right_of(i) - size })
      source += size
    } else if change < 0 {
      found.push(Slice { kind, size, is_cut: true, from: before.right_of(i) - size, to: exit })
      exit += size
    }
  }

  found
}
