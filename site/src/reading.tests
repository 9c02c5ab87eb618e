// Helpers that read a figure back, given the id of the section that it's in.
import test_tabs { BrowserTab, css }

pub fn edge(section: Str) -> Text { css("#{section} .edge") }

pub fn widths(tab: BrowserTab, section: Str) -> Text {
  tab.texts(css("#{section} .final .width")).join(" ")
}

pub fn tallies(tab: BrowserTab, section: Str) -> List<Text> { tab.texts(css("#{section} .tally")) }

pub fn container(tab: BrowserTab, section: Str) -> Text {
  tab.attribute(edge(section), "aria-valuenow") else "none"
}
