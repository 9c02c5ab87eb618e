// Boxes side by side in a container, at one moment of the sharing.
import ./box { narrowest, widest }
import ./slot { Slot }

pub const widest_gap = 40

pub type Container = Int where narrowest <= it <= widest
pub type Gap = Int where 0 <= it <= widest_gap

pub data Row { slots: List<Slot>, gap: Gap, container: Container }

pub fn width_of(slot: Slot) -> Int { slot.width() }

pub fn Row.gaps(self) -> Int { max(@slots.size - 1, 0) * @gap }

// Where the last box ends.
pub fn Row.used(self) -> Int { @slots.sum(width_of) + @gaps() }

pub fn Row.spare(self) -> Int { max(@container - @used(), 0) }

pub fn Row.overflow(self) -> Int { max(@used() - @container, 0) }

// The spare space or the overflow, since a row never has both.
pub fn Row.leftover(self) -> Int { @spare() + @overflow() }

pub fn Row.left_of(self, index: Int) -> Int { @slots[..index].sum(width_of) + index * @gap }

pub fn Row.right_of(self, index: Int) -> Int { @left_of(index) + @slots[index].width() }
