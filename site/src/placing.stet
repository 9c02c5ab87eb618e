// Puts a row's leftover space where the reader chose. The sharing is over by then, and knows
// nothing of this.
import ./row { Row }

// `css` is for `justify-content`. A plain "center" would push half of any overflow off the left.
pub table Justify | label: Str   | css: Literal {
  end             | "At the end" | "normal"
  center          | "Center"     | "safe center"
  between         | "Between"    | "space-between"
}

pub data Placed { row: Row, justify: Justify }

// The spare space before the first box. As in the sharing, an odd pixel goes to the left.
pub fn Placed.before(self) -> Int {
  if @justify == :center { @row.spare() - @row.spare() / 2 } else { 0 }
}

// The leftover space that has gone into the gaps. A box that's alone has none to widen.
pub fn Placed.spread(self) -> Int {
  if @justify == :between and @row.slots.size > 1 { @row.spare() } else { 0 }
}

// The spare space after the last box.
pub fn Placed.after(self) -> Int { @spare() - @before() }

pub fn Placed.spare(self) -> Int { @row.spare() - @spread() }

pub fn Placed.gaps(self) -> Int { @row.gaps() + @spread() }

// How far a box is from where the sharing left it. The leftmost gaps get the odd pixels.
fn Placed.shift(self, index: Int) -> Int {
  if @spread() == 0 { return @before() }
  gap_count = @row.slots.size - 1
  index * (@spread() / gap_count) + min(index, @spread() % gap_count)
}

pub fn Placed.left_of(self, index: Int) -> Int {
  require 0 <= index < @row.slots.size

  @row.left_of(index) + @shift(index)
}

pub fn Placed.right_of(self, index: Int) -> Int {
  require 0 <= index < @row.slots.size

  @row.right_of(index) + @shift(index)
}

pub fn Placed.gap_before(self, index: Int) -> Int {
  require 1 <= index < @row.slots.size

  @left_of(index) - @right_of(index - 1)
}
