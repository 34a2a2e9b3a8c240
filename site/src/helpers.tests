// Steps that the page tests share.
import json
import test_tabs { BrowserTab, becomes_true, css, open_tab }
import ./rules/measurement { Measurement }
import ./rules/study { Study, example_study }

// The study that the browser has saved.
pub fn stored_study(tab: BrowserTab) -> Study {
  json.decode<Study>(tab.stored(:local, "study") else panic("no study is saved"))
}

// Saves a study as another tab would. Unless it's heard, this tab isn't told, as if it were frozen.
pub fn store_study(tab: BrowserTab, study: Study, is_heard: Bool = true) {
  store_text(tab, json.encode(study), is_heard: is_heard)
}

// The same, for text that this version of the page wouldn't write.
pub fn store_text(tab: BrowserTab, text: Str, is_heard: Bool = true) {
  tab.store(:local, "study", text, is_heard: is_heard)
}

// Each kind of work that a person can do on a study.
pub type Change =
  | reading
  | top_speed
  | source
  | availability
  | price
  | share
  | lock
  | slowest
  | fastest
  | pin
  | kit_name
  | no_kits

pub fn example_with(change: Change) -> Study {
  var study = example_study()
  match change {
    :reading => study.setup.readings.span = 900.0
    :top_speed => study.setup.readings.top_speed = 50.0
    :source => study.setup.sources[0] = :b
    :availability => study.setup.instruments[4].is_available = false
    :price => study.setup.instruments[0].cost = 5000
    :share => study.split = study.split.moved(0, 301)
    :lock => study.split.set_locked(0, true)
    :slowest => study.test_speeds.slowest = 25
    :fastest => study.test_speeds.fastest = 50
    :pin => study.pins[0] = 3
    :kit_name => study.kits[0].name = "Ours"
    :no_kits => study.kits.clear()
  }

  study
}

pub fn enter(tab: BrowserTab, field: Str, text: Str) {
  tab.type(field, text)
  tab.press("enter")
}

pub fn headline(tab: BrowserTab) -> Text { tab.texts(css(".verdict h2")).join("") }

pub fn slide(tab: BrowserTab, part: Str, percent: Str) { tab.type("Share for {part}", percent) }

pub fn shares(tab: BrowserTab) -> List<Text> { tab.texts(css("[aria-label='Shared out'] li b")) }

pub fn used(tab: BrowserTab) -> List<Text> { tab.texts(css("[aria-label='Really used'] li b")) }

pub fn limits(tab: BrowserTab) -> List<Text> { tab.texts(css(".limit strong")) }

pub fn choices(tab: BrowserTab) -> List<Text> { tab.texts(css(".choice strong")) }

pub fn hint(tab: BrowserTab) -> Text { tab.texts(css(".gist")).join("") }

pub const searching = "Searching for the cheapest split…"

pub fn find_cheapest_split(tab: BrowserTab) {
  tab.click("Find the cheapest split")
  expect becomes_true(2s, () => not tab.is_visible(searching))
}

pub fn open_speeds() -> BrowserTab {
  tab = open_tab("/")
  tab.click("Wind speeds")
  tab
}

pub fn test_at(tab: BrowserTab, slowest: Str, fastest: Str) {
  enter(tab, "Slowest in m/s", slowest)
  enter(tab, "Fastest in m/s", fastest)
}

pub fn entered_speeds(tab: BrowserTab) -> (Text, Text) {
  (tab.value("Slowest in m/s"), tab.value("Fastest in m/s"))
}

pub fn coverages(tab: BrowserTab) -> List<Text> { tab.texts(css(".kits .coverage")) }

pub fn empty_the_reserve(tab: BrowserTab) {
  tab.click("Budget")
  tab.click("Lock Reserve")
  slide(tab, "Reserve", "0")
  tab.click("Wind speeds")
}

// What the page says about the cheapest kit, once the search has ended.
pub fn kit_answer(tab: BrowserTab) -> List<Text> {
  expect becomes_true(2s, () => tab.count(css(".found[aria-busy=true]")) == 0)
  tab.texts(css(".found [role=status] p"))
}

pub fn found_price(tab: BrowserTab) -> Text {
  _ = kit_answer(tab)
  tab.texts(css(".found .cost")).join("")
}

pub fn shopping(tab: BrowserTab) -> List<Text> {
  tab.texts(css(".found tbody td")).chunks(4).map(row => row.join(" | "))
}

pub fn pin(tab: BrowserTab, measurement: Str, name: Str) { tab.type("Pin for {measurement}", name) }

// The pinned instruments' ids.
pub fn pins(tab: BrowserTab) -> List<Text> {
  Measurement.all.map(it => tab.value("Pin for {it.label}"))
}

pub fn pick_from_menu(tab: BrowserTab, item: Str) {
  tab.click("More")
  tab.click(item)
}

pub fn downloaded(tab: BrowserTab) -> Text {
  pick_from_menu(tab, "Download this study")
  tab.downloads()[0].text()
}

pub fn open_study(tab: BrowserTab, text: Str) {
  tab.add_file("study.json", "application/json", text.bytes)
  tab.type(css("input[type=file]"), "study.json")
}

pub fn is_asking(tab: BrowserTab) -> Bool { tab.count(css("dialog")) == 1 }

// The example's text, with the Hobby load cell's accuracy all zero or left out.
pub fn with_perfect_hobby_cell(is_left_out: Bool = false) -> Text {
  accuracy = `"percent_of_reading":0,"percent_of_scale":0.085,"fixed_error":0,`
  sound = json.encode(example_study())
  expect sound.contains(accuracy)
  sound.replace(accuracy, if is_left_out { "" } else { accuracy.replace("0.085", "0") })
}
