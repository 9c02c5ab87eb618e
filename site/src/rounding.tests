import ./box { Box, Factor }
import ./slot { pot_of }

fn shares(amount: Int, appetites: [Factor]) -> List<Int> {
  slots = appetites.map(appetite => Slot(Box { kind: :logo, preferred: 0, appetite }, :growing))
  share_exactly(slots, amount, pot_of(slots, amount)).map(moved_pixels)
}

test shares {
  90, [1, 2, 0]  => [30, 60, 0]
  // A tie goes to the left.
  100, [1, 1, 1] => [34, 33, 33]
  101, [1, 1, 1] => [34, 34, 33]
  // The exact shares are 1.43, 2.86 and 5.71.
  10, [1, 2, 4]  => [1, 3, 6]
  // A box with no appetite never gets an odd pixel.
  1, [0, 1, 1]   => [0, 1, 0]
}
