import test_tabs { BrowserTab, css, open_tab, role }
import ../helpers { choices, headline }

with test_tabs

fn open_catalog() -> BrowserTab {
  tab = open_tab("/")
  tab.click("Instruments")
  tab
}

fn fill_in(tab: BrowserTab, entries: [(Str, Str)]) {
  for (field, text) in entries { tab.type(field, text) }
}

test "a row has an instrument's whole data sheet, and says what it's chosen for" {
  tab = open_catalog()
  tab.type("Search the instruments", "beam")
  expect tab.texts(css("tbody td"))[1..6]
    == ["Force", "0 to 10 N", "±0.1% of reading + 0.1% of scale", "Buy", "$380"]
  tab.type("Search the instruments", "tape")
  expect tab.texts(css(".name small")) == ["Chosen for chord and span"]
}

test "a cheaper instrument that's added is chosen at once" {
  tab = open_catalog()
  tab.click("Add an instrument")
  fill_in(tab, [
    ("Name", "Inclined manometer"),
    ("Measures", "pressure_difference"),
    ("Range to in Pa", "600"),
    ("Of the reading in %", "0.5"),
    ("Of full scale in %", "0.1"),
    ("Fixed in Pa", "1"),
    ("Terms", "borrow"),
    ("Cost in $", "19.50"),
  ])
  tab.click("Save")
  expect headline(tab) == "A $399.50 kit tells the wings apart"
  tab.click("Budget")
  expect choices(tab)[1] == "Inclined manometer"
  expect tab.texts(css(".choice small"))[1] == "±4.30 Pa · Borrow for $19.50"
}

test "a half-filled form says what's missing, and canceling leaves nothing behind" {
  tab = open_catalog()
  tab.click("Add an instrument")
  tab.click("Save")
  expect tab.texts(role(:alert)) == ["Give the instrument a name."]
  fill_in(tab, [("Name", "Spring scale"), ("Range to in N", "-2")])
  tab.click("Save")
  expect tab.texts(role(:alert)) == ["The top of the range has to be above the bottom."]
  tab.click("Cancel")
  expect tab.is_disabled("Undo")
  tab.click("Add an instrument")
  expect tab.value("Name") == ""
}

test "narrowing the chosen instrument's range below one wing's drag gets another chosen" {
  tab = open_catalog()
  tab.click("Edit Bending beam cell")
  expect tab.value("Of full scale in %") == "0.1"
  tab.type("Range to in N", "1.5")
  tab.click("Save")
  expect tab.count(css(".name b", text: "Bending beam cell")) == 1
  tab.click("Budget")
  expect choices(tab)[0] == "Sting balance"
}

test "an instrument that's switched off stays off when it's edited" {
  tab = open_catalog()
  tab.click("Tape measure is available")
  expect headline(tab) == "A $960 kit tells the wings apart"
  tab.click("Edit Tape measure")
  tab.click("Save")
  expect not tab.is_checked("Tape measure is available")
}

test "a removal can be undone" {
  tab = open_catalog()
  tab.click("Remove Pressure transducer")
  expect headline(tab) == "A $1,480 kit tells the wings apart"
  tab.click("Undo")
  expect headline(tab) == "A $900 kit tells the wings apart"
}

test "a double click removes one instrument" {
  tab = open_catalog()
  tab.double_click("Remove Microbalance")
  expect tab.texts(css(".name b"))[0] == "Hobby load cell"
}

test "a form that was left open doesn't erase what another tab has corrected since" {
  (first, second) = (open_catalog(), open_catalog())
  first.click("Edit Bending beam cell")
  second.click("Edit Bending beam cell")
  second.type("Range to in N", "1")
  second.click("Save")
  first.type("Cost in $", "350")
  first.click("Save")

  // The cell can't read a drag of 1.5 N, so the sting balance takes its place.
  expect headline(second) == "A $1,420 kit tells the wings apart"
  expect first.has_text(role(:alert), "changed or removed in another tab")
  expect first.value("Cost in $") == "350"
}

fn full_scale(tab: BrowserTab) -> List<Text> { tab.texts(css(".full-scale strong")) }

const meaning = "Full scale is the end of the range that's further from zero"
const advice = "a percentage of the range's whole width, work that out and enter it under Fixed."

test "the form says what full scale is, and gives its amount while the range is valid" {
  tab = open_catalog()
  tab.click("Add an instrument")
  expect tab.has_text(css("dialog"), meaning) and tab.has_text(css("dialog"), advice)
  fill_in(tab, [("Range from in N", "-10"), ("Range to in N", "10")])
  expect full_scale(tab) == ["10 N"]
  tab.type("Range from in N", "-25")
  expect full_scale(tab) == ["25 N"]
  for invalid in ["", "wide", "-25", "-30", "2e9"] {
    tab.type("Range to in N", invalid)
    expect full_scale(tab).is_empty() and tab.has_text(css("dialog"), meaning)
  }

  tab.click("Cancel")
  tab.click("Edit Digital barometer")
  expect full_scale(tab) == ["110 kPa"]
}

test "How it works says the same of full scale" {
  tab = open_tab("/")
  tab.click("How it works")
  expect tab.has_text(role(:dialog), meaning) and tab.has_text(role(:dialog), advice)
}

test "the full scale that the form shows is the one that the budget then uses" {
  set_time_limit(120s)
  tab = open_catalog()
  (low, high) = (each(-400, 0, 1), each(200, 600))
  tab.click("Edit Microbalance")
  fill_in(tab, [
    ("Range from in N", "{low}"),
    ("Range to in N", "{high}"),
    ("Of full scale in %", "100"),
  ])
  shown = full_scale(tab)
  tab.click("Save")
  tab.click("Budget")
  tab.click(css(".part-0 .choice"))
  expect shown.map(it => "±{it} · Borrow free") == tab.texts(css(".options small"))[..1]
}
