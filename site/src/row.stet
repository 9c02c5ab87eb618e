// Boxes side by side in a container, at one moment of the sharing.
import ./box { narrowest, widest }
import ./slot { Slot }

pub const widest_gap = 40

pub type Container = Int where narrowest <= it <= widest
pub type Gap = Int where 0 <= it <= widest_gap

pub data Row { slots: List<Slot>, gap: Gap, container: Container }

pub fn width_of(slot: Slot) -> Int { slot.width() }

pub fn Row.gaps(self) -> Int { max(@slots.size - 1, 0) * @gap }

// Where the last box ends.
pub fn Row.used(self) -> Int { @slots.sum(width_of) + @gaps() }

pub fn Row.spare(self) -> Int { max(@container - @used(), 0) }

pub fn Row.overflow(self) -> Int { max(@used() - @container, 0) }

// How far the row is from an exact fit: its spare space or its overflow, since it never has both.
pub fn Row.misfit(self) -> Int { @spare() + @overflow() }

pub fn Row.left_of(self, index: Int) -> Int {
  require 0 <= index < @slots.size
  claim never panics

  @slots[..index].sum(width_of) + index * @gap
}

pub fn Row.right_of(self, index: Int) -> Int {
  require 0 <= index < @slots.size
  claim never panics

  @left_of(index) + @slots[index].width()
}

// The claims on `Line` call these functions, so this says what they mean. From the container's left
// edge come the boxes, with one gap between each two, and then the spare space or the overflow.
pub proof fn boxes_and_gaps_tile(row: Row) {
  require not row.slots.is_empty()
  claim row.left_of(0) == 0
  claim every i, slot in row.slots { row.right_of(i) - row.left_of(i) == slot.width() }
  claim every i in 1..row.slots.size { row.left_of(i) - row.right_of(i - 1) == row.gap }
  claim row.right_of(row.slots.size - 1) + row.spare() - row.overflow() == row.container
  claim min(row.spare(), row.overflow()) == 0
}
