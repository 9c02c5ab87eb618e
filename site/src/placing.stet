// Puts a row's leftover space where the reader chose. The sharing is over by then, and knows
// nothing of this.
import ./row { Row, width_of }

// `css` is for `justify-content`. A plain "center" would push half of any overflow off the left.
pub table Justify | label: Str   | css: Literal {
  end             | "At the end" | "normal"
  center          | "Center"     | "safe center"
  between         | "Between"    | "space-between"
}

// A row as it's drawn. `Scene.finished` gives the one that a line ends with.
pub data Placed { row: Row, justify: Justify }

// Until the sharing is over, a row's boxes stay packed at the left.
pub fn Placed.packed(row: Row) -> Placed { Placed { row, justify: :end } }

// The spare space before the first box. As in the sharing, an odd pixel goes to the left.
pub fn Placed.before(self) -> Int {
  if @justify == :center { @row.spare() - @row.spare() / 2 } else { 0 }
}

// The leftover space that has gone into the gaps. A box that's alone has none to widen.
pub fn Placed.spread(self) -> Int {
  if @justify == :between and @row.slots.size > 1 { @row.spare() } else { 0 }
}

// The spare space after the last box.
pub fn Placed.after(self) -> Int { @spare() - @before() }

pub fn Placed.spare(self) -> Int { @row.spare() - @spread() }

pub fn Placed.gaps(self) -> Int { @row.gaps() + @spread() }

// How far a box is from where the sharing left it. The leftmost gaps get the odd pixels.
fn Placed.shift(self, index: Int) -> Int {
  if @spread() == 0 { return @before() }
  gap_count = @row.slots.size - 1
  index * (@spread() / gap_count) + min(index, @spread() % gap_count)
}

pub fn Placed.left_of(self, index: Int) -> Int {
  require 0 <= index < @row.slots.size

  @row.left_of(index) + @shift(index)
}

pub fn Placed.right_of(self, index: Int) -> Int {
  require 0 <= index < @row.slots.size

  @row.right_of(index) + @shift(index)
}

pub fn Placed.gap_before(self, index: Int) -> Int {
  require 1 <= index < @row.slots.size

  @left_of(index) - @right_of(index - 1)
}

// From the container's left edge come any spare space, the boxes and their gaps, and then more
// spare space or the overflow. The sum under a row has the same numbers.
pub proof fn placed_boxes_tile(placed: Placed) {
  require not placed.row.slots.is_empty()

  spec row = placed.row
  spec end = placed.right_of(row.slots.size - 1)
  claim placed.left_of(0) == placed.before()
  claim every i, slot in row.slots { placed.right_of(i) - placed.left_of(i) == slot.width() }
  claim every i in 1..row.slots.size {
    placed.left_of(i) - placed.right_of(i - 1) == placed.gap_before(i)
  }

  claim end + placed.after() - row.overflow() == row.container
  claim placed.gaps() == end - placed.left_of(0) - row.slots.sum(width_of)
  claim placed.spare() == placed.before() + placed.after()
}

pub proof fn leftover_goes_where_chosen(placed: Placed) {
  require not placed.row.slots.is_empty()

  spec row = placed.row
  spec count = row.slots.size
  spec is_packed = every i in 1..count { placed.gap_before(i) == row.gap }
  claim if placed.justify == :end or row.spare() == 0 { is_packed and placed.left_of(0) == 0 }
  claim if placed.justify == :center { is_packed and 0 <= placed.before() - placed.after() <= 1 }
  claim if placed.justify == :between { placed.left_of(0) == 0 }
  claim if placed.justify == :between and count > 1 {
    placed.right_of(count - 1) == row.container + row.overflow()
  }

  // The gaps are even, apart from an odd pixel in each of the leftmost.
  claim every j in 1..count {
    every i in 1..j { 0 <= placed.gap_before(i) - placed.gap_before(j) <= 1 }
  }
}

// No choice crowds two boxes together, or pushes one out of a container that has room for it.
pub proof fn placing_does_no_harm(placed: Placed, index: Int) {
  require 0 <= index < placed.row.slots.size
  claim if index > 0 {
    placed.left_of(index) >= placed.right_of(index - 1) + placed.row.gap
  }

  claim placed.left_of(index) >= 0
  claim placed.right_of(index) <= max(placed.row.container, placed.row.right_of(index))
}
