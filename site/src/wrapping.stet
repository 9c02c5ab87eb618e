// Breaks boxes into lines. As in CSS, this comes before any sharing, so only starting widths
// count.
import ./box { Box }
import ./line { wanted_width }
import ./row { Container, Gap }

pub fn wrap(boxes: [Box], gap: Gap, container: Container) -> List<List<Box>> {
  claim terminates

  // No box is lost, repeated or put out of order.
  claim result.flat_map(group => group) == boxes
  claim every group in result { group.size <= boxes.size }

  // A line only runs over if it has just one box.
  claim every group in result {
    group.size == 1 or (group.size > 1 and wanted_width(group, gap) <= container)
  }

  // A box only starts a line if it doesn't fit on the one before.
  claim every i in 1..result.size {
    wanted_width(result[i - 1], gap) + gap + result[i][0].starting_width() > container
  }

  var groups = List<List<Box>>()
  for at, box in boxes {
    invariant groups.flat_map(group => group) == boxes[..at]

    last = groups.size - 1
    if last >= 0 and wanted_width(groups[last], gap) + gap + box.starting_width() <= container {
      groups[last].push(box)
    } else {
      groups.push([box])
    }
  }

  groups
}
