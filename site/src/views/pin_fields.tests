import test_tabs { BrowserTab, css }
import ../helpers {
  found_price, headline, kit_answer, open_speeds, pin, pins, shopping, store_study,
}
import ../rules/study { example_study }

with test_tabs

fn under_instruments(tab: BrowserTab, control: Str) {
  for step in ["Instruments", control, "Wind speeds"] { tab.click(step) }
}

test "a pinned instrument is used and paid for, and nothing but the search changes" {
  tab = open_speeds()
  before = tab.texts(css(".kits"))
  pin(tab, "Chord", "Measuring arm")
  expect found_price(tab) == "$2,165"
  expect shopping(tab).last() == "Measuring arm | chord and span | Borrow | $650"
  expect tab.texts(css(".totals")) == ["$415 to buy and $1,750 to borrow"]
  expect headline(tab) == "A $900 kit tells the wings apart" and tab.texts(css(".kits")) == before
}

test "only instruments of its kind can be pinned for a measurement" {
  tab = open_speeds()
  under_instruments(tab, "Digital barometer is available")
  expect tab.texts(css("[aria-label='Pin for Air pressure'] option"))
    == ["Not pinned", "Airport weather report", "Digital barometer (not available)"]
}

test "a pin outlasts switching its instrument off, but goes with it in one step of Undo" {
  tab = open_speeds()
  pin(tab, "Chord", "Measuring arm")
  under_instruments(tab, "Measuring arm is available")
  expect kit_answer(tab) == [
    "No kit covers 20.0 to 45.0 m/s.",
    "Chord is pinned to Measuring arm, which isn't available.",
  ]
  under_instruments(tab, "Remove Measuring arm")
  expect found_price(tab) == "$1,660" and pins(tab) == ["", "", "", "", "", ""]
  tab.click("Undo")
  expect pins(tab) == ["", "", "", "", "18", ""] and kit_answer(tab)[1].contains("Measuring arm")
}

test "an edit keeps an instrument's pins, unless it now measures something else" {
  tab = open_speeds()
  for name in ["Chord", "Span"] { pin(tab, name, "Measuring arm") }
  pin(tab, "Drag force", "Sting balance")
  for (field, text, kept) in [("Cost in $", "5", "18"), ("Measures", "force", "")] {
    for step in ["Instruments", "Edit Measuring arm"] { tab.click(step) }
    tab.type(field, text)
    for step in ["Save", "Wind speeds"] { tab.click(step) }
    expect pins(tab) == ["3", "", "", "", copy kept, copy kept]
  }

  tab.click("Undo")
  expect pins(tab) == ["3", "", "", "", "18", "18"]
}

test "a pin that's out of range is named, and one that's coarse needs a faster speed" {
  tab = open_speeds()
  pin(tab, "Dynamic pressure", "Pressure transducer")
  expect kit_answer(tab)[1..] == [
    "Dynamic pressure is pinned to Pressure transducer, which isn't in range at every test speed.",
  ]
  tab.type("Pin for Dynamic pressure", "Not pinned")
  pin(tab, "Drag force", "Hobby load cell")
  expect kit_answer(tab)[1..]
    == ["The lowest slowest speed that has a kit is 25.1 m/s, and that kit is $2,020."]
}

test "an instrument that another tab has removed isn't pinned, even if this tab wasn't told" {
  tab = open_speeds()
  var theirs = example_study()
  theirs.remove_instrument(18)
  store_study(tab, theirs, is_heard: false)
  pin(tab, "Chord", "Measuring arm")
  expect pins(tab) == ["", "", "", "", "", ""] and found_price(tab) == "$1,660"
  expect tab.count(css(".toast")) == 0 and tab.is_disabled("Undo")
}
