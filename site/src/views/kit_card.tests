import random
import test_tabs { BrowserTab, css, open_tab }
import ../helpers { choices, enter, found_price, shopping, store_study }
import ../rules/combining { Source }
import ../rules/study { example_study }

with test_tabs

// The cheapest kit, the Shoestring, the All-rounder and Light winds.
const cards = [".kit-found", ".kit-1", ".kit-2", ".kit-3"]

// The instrument that a kit warns of, or nothing.
fn warned_of(tab: BrowserTab, card: Str) -> Text {
  tab.texts(css("{card} .shared-warning")).map(it => Text(it.cut_text(" reads both").0)).join(", ")
}

fn mark(tab: BrowserTab, chord: Str, span: Str) {
  tab.click("Budget")
  tab.type("Source of error for Chord", chord)
  tab.type("Source of error for Span", span)
  tab.click("Wind speeds")
}

test "a kit warns if one instrument reads chord and span, until they're marked as common" {
  tab = open_tab("/")
  mark(tab, "independent", "independent")
  enter(tab, "Slowest in m/s", "21")
  expect found_price(tab) == "$1,515"
  expect tab.texts(css(".kit-found .shared-warning")) == [
    "Tape measure reads both chord and span, so their errors probably have a common source. Mark them with the same one.",
  ]
  expect cards[1..].map(it => warned_of(tab, it)) == ["Tape measure", "", "Steel rule"]
  mark(tab, "a", "b")
  expect cards[1..].map(it => warned_of(tab, it)) == ["Tape measure", "", "Steel rule"]
  mark(tab, "a", "a")
  expect found_price(tab) == "$1,540" and tab.count(css(".shared-warning")) == 0
}

test "with any sources, every kit warns just if one instrument reads both, whatever else it's lost" {
  set_time_limit(120s)
  tab = open_tab("/")
  var rng = random.new(1)
  for chord in Source.all {
    for span in Source.all {
      var study = example_study()
      study.setup.sources = [:independent, :independent, :a, :independent, chord, span]
      study.test_speeds.slowest = if rng.below(2) == 0 { 20 } else { 30 }
      for edit saved in study.kits {
        for at in [4, 5] { saved.instrument_ids[at] = 15 + rng.below(2) }
        if rng.below(3) == 0 { saved.instrument_ids[0] = 99 }
      }

      store_study(tab, study)
      tab.click("Budget")
      budgets = choices(tab)[4..]
      tab.click("Wind speeds")
      _ = found_price(tab)
      is_marked = chord == span and chord != :independent
      for saved in study.kits {
        names = saved.instrument_ids[4..].map(id => study.setup.instrument(id)?.name else "")
        is_due = names[0] == names[1] and not is_marked
        expect warned_of(tab, ".kit-{saved.id}") == if is_due { names[0] } else { "" }
      }

      if tab.is_visible(css(".kits .kit-unsaved")) {
        is_due = budgets[0] == budgets[1] and not is_marked
        expect warned_of(tab, ".kits .kit-unsaved") == if is_due { budgets[0] } else { "" }
      }

      both = shopping(tab).filter(row => row.contains("chord and span") and not is_marked)
      expect warned_of(tab, ".kit-found") == both.map(row => Text(row.cut_text(" |").0)).join("")
    }
  }
}
