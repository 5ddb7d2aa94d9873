// Reads the page back, as a person would.
import test_tabs { BrowserTab, css }

pub fn total(tab: BrowserTab) -> Text { tab.texts(css(".total strong")).join("") }

// A selector for the outline's row for a taxon.
pub fn row(name: Str) -> Text { "[role=treeitem]:has([data-taxon='{name}'])" }

pub fn gap(tab: BrowserTab, name: Str) -> Text { tab.texts(css("{row(name)} .row-gap")).join("") }

// The ages that a row's marks of one kind span, measured against the axis' first and last ticks.
pub fn drawn(tab: BrowserTab, name: Str, kind: Str) -> List<Text> {
  marks = css("{row(name)} .{kind}")
  if tab.count(marks) == 0 { return [] }
  tab.bounding_boxes(marks).map(box => {
    "{age_at(tab, box.x).to_fixed(0)}–{age_at(tab, box.x + box.width).to_fixed(0)}"
  })
}

fn age_at(tab: BrowserTab, x: F64) -> F64 {
  places = tab.bounding_boxes(css(".tick")).map(box => box.x + box.width / 2.0)
  ages = tab.texts(css(".tick")).filter_map(text => text.to_float())
  last = ages.size - 1
  ages[0] + (ages[last] - ages[0]) * (x - places[0]) / (places[last] - places[0])
}
