import json
import test_tabs { BrowserTab, css, open_tab }
import ../helpers {
  Change, downloaded, enter, entered_speeds, example_with, found_price, headline, is_asking,
  open_speeds, open_study, pick_from_menu, pin, pins, shares, slide, store_study, stored_study,
  test_at,
}
import ../rules/instrument { Instrument }
import ../rules/study { Study, example_study }

with test_tabs

fn another_study() -> Study {
  var other = example_study()
  other.setup.readings.chord = 250.0
  other
}

// Each is the label of the button that goes ahead.
const replacements = ["Open", "Clear", "Restore"]

fn begin(tab: BrowserTab, replacement: Str) {
  match replacement {
    "Open" => open_study(tab, json.encode(another_study()))
    "Clear" => pick_from_menu(tab, "Clear the instruments and kits")
    else => pick_from_menu(tab, "Restore the example")
  }
}

fn outcome(replacement: Str, before: Study) -> Study {
  match replacement {
    "Open" => another_study()
    "Clear" => before.emptied()
    else => example_study()
  }
}

test "Restore asks first, offers a download, and is one step to undo" {
  tab = open_tab("/")
  slide(tab, "Drag force", "62.5")
  pick_from_menu(tab, "Restore the example")
  expect is_asking(tab)
  tab.click("Download this study")
  expect json.decode<Study>(tab.downloads()[0].text()).split.shares[0] == 625 and is_asking(tab)
  tab.click("Cancel")
  tab.reload()
  expect headline(tab) == "A $1,325 kit tells the wings apart"
  pick_from_menu(tab, "Restore the example")
  tab.click("Restore")
  expect headline(tab) == "A $900 kit tells the wings apart" and not is_asking(tab)
  tab.click("Undo")
  expect headline(tab) == "A $1,325 kit tells the wings apart"
}

test "the unchanged example is cleared at once, but Open asks about a changed one" {
  tab = open_tab("/")
  pick_from_menu(tab, "Clear the instruments and kits")
  expect not is_asking(tab) and headline(tab) == "There are no instruments yet"
  tab.click("Undo")
  enter(tab, "Span in mm", "900")
  open_study(tab, json.encode(another_study()))
  expect is_asking(tab)
  tab.press("escape")
  expect not is_asking(tab) and tab.value("Span in mm") == "900"
  tab.click("Undo")
  expect tab.value("Span in mm") == "800"
}

test "no kind of work is replaced until that's agreed, even if the tab wasn't told of it" {
  set_time_limit(120s)
  tab = open_tab("/")
  own = example_with(Change.all[each(0..Change.all.size)])
  for replacement in replacements {
    store_study(tab, example_study())
    store_study(tab, own, is_heard: false)
    begin(tab, replacement)
    expect stored_study(tab) == own
    tab.click("Cancel")
    expect stored_study(tab) == own and tab.is_disabled("Undo")
    begin(tab, replacement)
    tab.click(replacement)
    expect stored_study(tab) == outcome(replacement, own)
    tab.click("Undo")
    expect stored_study(tab) == own and tab.is_disabled("Undo")
  }
}

test "an answer doesn't cover work that the tab hadn't heard of when it was given" {
  tab = open_tab("/")
  replacement = replacements[each(0..3)]
  enter(tab, "Span in mm", "900")
  begin(tab, replacement)
  theirs = example_with(:top_speed)
  store_study(tab, theirs, is_heard: false)
  if is_asking(tab) { tab.click(replacement) }
  expect stored_study(tab) == theirs
    and tab.has_text(css("dialog"), "Another tab has changed the study")
  tab.click(replacement)
  expect stored_study(tab) == outcome(replacement, theirs)
}

test "declining leaves what can be undone and redone, and a drag that's under way" {
  tab = open_tab("/")
  replacement = replacements[each(0..3)]
  enter(tab, "Span in mm", "900")
  enter(tab, "Chord in mm", "310")
  tab.click("Undo")
  slide(tab, "Drag force", "50")
  begin(tab, replacement)
  expect is_asking(tab)
  tab.press("ctrl+z")
  tab.press("escape")
  expect shares(tab)[0] == "50.0"
  slide(tab, "Drag force", "30")
  tab.click("Redo")
  expect tab.value("Chord in mm") == "310"
  for _ in 0..2 { tab.click("Undo") }
  expect stored_study(tab) == example_study() and tab.is_disabled("Undo")
}

test "the question says what would be lost, and no more" {
  tab = open_tab("/")
  (change, named) = each(
    (Change.top_speed, "The readings"),
    (Change.share, "The shares and their locks"),
    (Change.lock, "The shares and their locks"),
    (Change.source, "The choice of common sources"),
    (Change.availability, "1 instrument"),
    (Change.kit_name, "1 saved kit"),
    (Change.fastest, "The test speeds"),
  )
  store_study(tab, example_with(change))
  begin(tab, "Restore")
  expect tab.texts(css("dialog li")) == [named]
  tab.click("Cancel")
  begin(tab, "Clear")
  expect tab.texts(css("dialog li")) == ["18 instruments", "3 saved kits"]
}

test "nothing is asked if nothing would change" {
  tab = open_tab("/")
  replacement = replacements[each(0..3)]
  store_study(tab, outcome(replacement, another_study()))
  begin(tab, replacement)
  expect not is_asking(tab) and tab.is_disabled("Undo")
  expect tab.has_text(css(".toast"), "That's the same as what's here already.")
}

test "the download that's offered has what another tab has saved meanwhile" {
  tab = open_tab("/")
  enter(tab, "Span in mm", "900")
  begin(tab, "Restore")
  store_study(tab, another_study(), is_heard: each(true, false))
  tab.click("Download this study")
  expect json.decode<Study>(tab.downloads()[0].text()) == another_study()
  expect tab.has_text(css("dialog"), "Another tab has changed the study")
}

test "a phone shows the whole question" {
  tab = open_tab("/")
  enter(tab, "Span in mm", "900")
  tab.resize(360, 740)
  begin(tab, "Restore")
  expect tab.is_visible("From this study, you'd lose:")
  expect not tab.overflows_horizontally(css("dialog"))
}

test "test speeds and pins are named before they're lost, and come back from a download" {
  tab = open_speeds()
  test_at(tab, "25", "50")
  pin(tab, "Drag force", "Sting balance")
  file = downloaded(tab)
  begin(tab, "Restore")
  expect tab.texts(css("dialog li")) == ["The test speeds", "The pins"]
  tab.click("Restore")
  expect entered_speeds(tab) == ("20.0", "45.0") and pins(tab)[0] == ""
  open_study(tab, file)
  expect entered_speeds(tab) == ("25.0", "50.0") and pins(tab)[0] == "3"
  expect found_price(tab) == "$1,240"
  begin(tab, "Clear")
  expect tab.texts(css("dialog li")) == ["The pins", "18 instruments", "3 saved kits"]
  tab.click("Clear")
  expect stored_study(tab).test_speeds.slowest == 25
    and stored_study(tab).pins.all(it => it is none)
}

test "if nothing would be lost, the question says what would change" {
  tab = open_tab("/")
  enter(tab, "Span in mm", "900")
  var file = stored_study(tab)
  file.set_pin(:drag, 3)
  open_study(tab, json.encode(file))
  expect tab.is_visible("Nothing in this study would be lost, but it would gain pins.")
  tab.click("Open")
  expect tab.is_visible("Opened the study. Undo brings back what was here.")
    and stored_study(tab) == file
  file.setup.instruments.push(Instrument { ..file.setup.instruments[0], id: 19, name: "Spare" })
  open_study(tab, json.encode(file))
  expect tab.is_visible(
    "Nothing in this study would be lost, but its list of instruments or kits would change."
  )
}
