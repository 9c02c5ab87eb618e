// Helpers that read a figure back, given the id of the section that it's in.
import test_tabs { BrowserTab, css }
import ./targets { edge }

pub fn widths(tab: BrowserTab, section: Str) -> Text {
  tab.texts(css("#{section} .final .width")).join(" ")
}

pub fn tallies(tab: BrowserTab, section: Str) -> List<Text> { tab.texts(css("#{section} .tally")) }

pub fn container(tab: BrowserTab, section: Str) -> Text {
  tab.attribute(edge(section), "aria-valuenow") else "none"
}

pub fn verdicts(tab: BrowserTab, section: Str) -> List<Text> {
  tab.texts(css("#{section} .verdict"))
}

// The left edge and the width of each thing that's drawn, measured from the container's left edge.
pub fn spans(tab: BrowserTab, section: Str, selector: Str) -> List<(F64, F64)> {
  left = tab.bounding_box(css("#{section} .stage")).x
  drawn = tab.bounding_boxes(css("#{section} {selector}"))
  drawn.map(it => ((it.x - left).round(), it.width.round()))
}
