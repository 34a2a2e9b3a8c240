import test_tabs { BrowserTab, css, open_tab }
import ../helpers {
  coverages, empty_the_reserve, enter, found_price, headline, hint, open_speeds, shares, slide,
  stored_study, test_at,
}
import ../rules/split { part_count, part_label }

with test_tabs

fn titles(tab: BrowserTab) -> List<Text> { tab.texts(css(".kits h3")) }

fn summaries(tab: BrowserTab) -> List<Text> { tab.texts(css(".kits .summary")) }

fn locked(tab: BrowserTab) -> List<Text> {
  labels = List.filled_by(part_count, part => Text(part_label(part)))
  labels.filter(label => tab.attribute("Lock {label}", "aria-pressed") == "true")
}

test "each kit's good speeds match a calculation by hand" {
  tab = open_speeds()
  expect titles(tab) == [
    "The budget's kit, not yet saved $900",
    "Shoestring $565",
    "All-rounder $2,060",
    "Light winds $2,730",
  ]
  expect summaries(tab) == [
    "Good from 25.1 to 40.8 m/s",
    "Good from 29.2 to 40.8 m/s",
    "Good from 16.2 to 60.0 m/s",
    "Good from 11.9 to 43.6 m/s",
  ]
  expect tab.texts(css(".kit-3 .strip span"))
    == ["Too coarse", "Good enough", "Precision load cell out of range"]
  expect tab.texts(css(".kit-3 .names")) == [
    "Precision load cell · Betz micromanometer · Digital barometer · Type K thermocouple · Steel rule",
  ]
}

const covers = "Covers the test speeds"
const falls_short = "Doesn't cover the test speeds"

test "each kit says whether it covers the test speeds, and whether that takes the reserve" {
  tab = open_speeds()
  expect coverages(tab) == [falls_short, falls_short, covers, falls_short]
  test_at(tab, "29.2", "40.8")
  expect coverages(tab)
    == [covers, "Covers the test speeds only by using the reserve", covers, covers]
  empty_the_reserve(tab)
  expect coverages(tab) == [covers, covers, covers, covers]
  expect summaries(tab)[1] == "Good from 29.2 to 40.8 m/s"
}

test "a strip is drawn to scale" {
  tab = open_speeds()
  (strip, good) = (tab.bounding_box(css(".kit-3 .strip")), tab.bounding_box(css(".kit-3 .good")))
  expect ((good.x - strip.x) / strip.width * 60.0).is_near(11.9, 0.15)
  expect ((good.x + good.width - strip.x) / strip.width * 60.0).is_near(43.6, 0.15)
}

test "a kit is saved once, keeps its instruments as the shares move on, and outlasts a reload" {
  tab = open_tab("/")
  tab.click("Save the budget's kit")
  tab.type("Kit name", " ")
  expect tab.is_disabled("Save")
  enter(tab, "Kit name", "First try")
  expect tab.is_disabled("Budget's kit saved")
  slide(tab, "Drag force", "1")
  expect tab.is_disabled("Save the budget's kit")
  tab.reload()
  tab.click("Wind speeds")
  expect titles(tab)[3..] == ["First try $900"]
  expect summaries(tab)[3] == "Good from 25.1 to 40.8 m/s"
}

test "under Wind speeds, the button above the cheapest kit saves the budget's, and says so" {
  tab = open_speeds()
  expect found_price(tab) == "$1,660"
  tab.click("Save the budget's kit")
  expect tab.texts(css("dialog h2")) == ["Save the budget's kit"]
  enter(tab, "Kit name", "First try")
  expect titles(tab).last() == "First try $900"
  expect tab.is_disabled("Budget's kit saved") and tab.is_enabled("Save the cheapest kit")
}

test "loading a kit's shares goes back to the budget" {
  tab = open_speeds()
  tab.click("Load shares of Shoestring")
  expect shares(tab)[..2] == ["48.5", "16.5"]
  expect headline(tab) == "A $565 kit tells the wings apart"
}

test "the kits follow the readings" {
  tab = open_speeds()
  enter(tab, "Top speed in m/s", "25")
  expect summaries(tab)[1..3]
    == ["Not good enough at any of the tunnel's speeds", "Good from 16.2 to 25.0 m/s"]
}

test "a kit says when an instrument has gone, and never takes a new one for it" {
  tab = open_tab("/")
  tab.click("Instruments")
  tab.click("Remove Hobby load cell")
  tab.click("Sting balance is available")
  tab.click("Add an instrument")
  for (field, text) in [
    ("Name", "Spring"), ("Range to in N", "9"), ("Fixed in N", "1"), ("Cost in $", "1"),
  ] {
    tab.type(field, text)
  }

  tab.click("Save")
  tab.click("Wind speeds")
  expect summaries(tab)[1].starts_with("One of its instruments has been removed")
  expect tab.has_text(css(".kit-2 .names"), "Sting balance (not available)")
  expect coverages(tab)[1..3] == [falls_short, covers]
}

test "kits can be renamed and removed, down to none" {
  tab = open_speeds()
  tab.click("Rename Shoestring")
  enter(tab, "Kit name", "Cheap")
  for name in ["Cheap", "All-rounder", "Light winds"] { tab.click("Remove {name}") }
  expect tab.has_text(css(".empty"), "No kits are saved.")
  expect tab.has_text(css(".empty"), "press Save the budget's kit.")
  tab.click("Undo")
  expect titles(tab)[1..] == ["Light winds $2,730"]
}

test "a kit doesn't use an instrument that now measures something else" {
  tab = open_tab("/")
  tab.click("Instruments")
  tab.click("Edit Hobby load cell")
  tab.type("Measures", "length")
  tab.click("Save")
  tab.click("Wind speeds")
  expect summaries(tab)[1].ends_with("or now measures something else.")
}

test "loading a kit's shares brings its locks too, says what that costs, and is one step to undo" {
  tab = open_tab("/")
  for step in ["Lock Drag force", "Wind speeds", "Load shares of Light winds"] { tab.click(step) }
  expect shares(tab) == ["6.0", "6.0", "2.0", "3.0", "4.0", "2.0", "77.0"]
  expect locked(tab) == ["Reserve"]
  expect hint(tab)
    == "These are the shares that Light winds was saved with. The kit costs $1,830 more."
  tab.click("Undo")
  expect shares(tab) == ["30.0", "30.0", "4.0", "6.0", "17.0", "8.0", "5.0"]
  expect locked(tab) == ["Drag force", "Reserve"]
}

test "both kits are saved under the names that are suggested, and a new name is trimmed" {
  tab = open_speeds()
  for step in ["Save the budget's kit", "Save"] { tab.click(step) }
  expect tab.is_visible("Saved Kit 4 under Wind speeds.")
  expect found_price(tab) == "$1,660"
  for step in ["Save the cheapest kit", "Save"] { tab.click(step) }
  expect tab.is_visible("Saved Kit 5.")
  expect titles(tab)[3..] == ["Kit 4 $900", "Kit 5 $1,660"]
  tab.click("Rename Kit 4")
  enter(tab, "Kit name", "  Spring runs ")
  expect stored_study(tab).kits[3].name == "Spring runs"
  tab.click("Undo")
  expect titles(tab)[3..] == ["Kit 4 $900", "Kit 5 $1,660"]
}
