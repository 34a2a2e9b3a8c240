import test_tabs { BrowserTab, css, open_tab }
import ../helpers { enter, found_price }

with test_tabs

// The cheapest kit, the Shoestring, the All-rounder and Light winds.
const cards = [".kit-found", ".kit-1", ".kit-2", ".kit-3"]

// The instrument that a kit warns of, or nothing.
fn warned_of(tab: BrowserTab, card: Str) -> Text {
  tab.texts(css("{card} .shared-warning")).map(it => Text(it.cut_text(" reads both").0)).join(", ")
}

fn mark(tab: BrowserTab, chord: Str, span: Str) {
  tab.click("Budget")
  tab.type("Source of error for Chord", chord)
  tab.type("Source of error for Span", span)
  tab.click("Wind speeds")
}

test "a kit warns if one instrument reads chord and span, until they're marked as common" {
  tab = open_tab("/")
  mark(tab, "independent", "independent")
  enter(tab, "Slowest in m/s", "21")
  expect found_price(tab) == "$1,515"
  expect tab.texts(css(".kit-found .shared-warning")) == [
    "Tape measure reads both chord and span, so their errors probably have a common source. Mark them with the same one.",
  ]
  expect cards[1..].map(it => warned_of(tab, it)) == ["Tape measure", "", "Steel rule"]
  mark(tab, "a", "b")
  expect cards[1..].map(it => warned_of(tab, it)) == ["Tape measure", "", "Steel rule"]
  mark(tab, "a", "a")
  expect found_price(tab) == "$1,540" and tab.count(css(".shared-warning")) == 0
}
