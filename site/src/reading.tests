// Helpers that read a figure back, given the id of the section that it's in.
import test_tabs { BrowserTab, css }
import ./targets { edge }

pub fn widths(tab: BrowserTab, section: Str) -> Text {
  tab.texts(css("#{section} .final .width")).join(" ")
}

pub fn tallies(tab: BrowserTab, section: Str) -> List<Text> { tab.texts(css("#{section} .tally")) }

pub fn container(tab: BrowserTab, section: Str) -> Text {
  tab.attribute(edge(section), "aria-valuenow") else "none"
}

pub fn verdicts(tab: BrowserTab, section: Str) -> List<Text> {
  tab.texts(css("#{section} .verdict"))
}

// The notes that show beside the sandbox's fields.
pub fn notes(tab: BrowserTab) -> List<Text> {
  tab.texts(css("#sandbox .note")).filter(note => note != "")
}

// The left edge and the width of each thing that's drawn, measured from the container's left edge.
// They're in the screen's pixels, times `zoom`.
pub fn spans(tab: BrowserTab, section: Str, selector: Str, zoom: F64 = 1.0) -> List<(F64, F64)> {
  drawn = css("#{section} {selector}")
  if tab.count(drawn) == 0 { return [] }
  left = tab.bounding_box(css("#{section} .frame")).x
  tab.bounding_boxes(drawn).map(it => (((it.x - left) * zoom).round(), (it.width * zoom).round()))
}
