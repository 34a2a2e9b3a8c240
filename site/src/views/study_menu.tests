import json
import test_tabs { BrowserTab, css, open_tab, role }
import ../helpers {
  Change, enter, entered_speeds, example_with, found_price, headline, open_speeds, pin, pins,
  shares, slide, store_study, store_text, stored_study, test_at,
}
import ../rules/instrument { Instrument }
import ../rules/study { Study, example_study }

with test_tabs

fn downloaded(tab: BrowserTab) -> Text {
  tab.click("More")
  tab.click("Download this study")
  tab.downloads()[0].text()
}

fn open_study(tab: BrowserTab, text: Str) {
  tab.add_file("study.json", "application/json", text.bytes)
  tab.type(css("input[type=file]"), "study.json")
}

test "a downloaded study opens in another browser" {
  tab = open_tab("/")
  slide(tab, "Drag force", "62.5")
  other = open_tab("/", browser: "colleague")
  open_study(other, downloaded(tab))
  expect headline(other) == "A $1,325 kit tells the wings apart" and shares(other) == shares(tab)
  other.click("Undo")
  expect headline(other) == "A $900 kit tells the wings apart"
}

test "a file that's damaged or breaks a rule changes nothing" {
  tab = open_tab("/")
  (sound, damaged) = each(
    ("\{", "["),
    ("170", "171"),
    (`"id": 12`, `"id": 11`),
    (`"high": 20`, `"high": -20`),
    (`"span": 800`, `"span": 0`),
  )
  text = downloaded(tab)
  expect text.contains(sound)
  open_study(tab, text.replace(sound, damaged))
  expect tab.has_text(css(".toast"), "That file isn't a study") and tab.is_disabled("Undo")
}

test "with no instruments, every section says what to do" {
  tab = open_tab("/")
  tab.click("More")
  tab.click("Clear the instruments and kits")
  expect headline(tab) == "There are no instruments yet"
  tab.click(css(".part-0 .choice"))
  expect tab.is_visible("There's no instrument for force yet. Add one under Instruments.")
  tab.press("escape")
  tab.click("Wind speeds")
  expect tab.has_text(css(".empty"), "No kits are saved.")
  tab.click("Instruments")
  expect tab.has_text(css(".catalog"), "Add those that you could buy or borrow.")
  tab.click("More")
  tab.click("Restore the example")
  tab.click("Restore")
  expect headline(tab) == "A $900 kit tells the wings apart"
}

test "a saved study that can't be read isn't passed off as the example" {
  tab = open_tab("/")
  store_text(tab, "\{\"setup\": 1}")
  tab.reload()
  expect tab.has_text(role(:alert), "Your saved study couldn't be read")
}

test "the keyboard undoes and redoes, but leaves a field its own undo" {
  tab = open_tab("/")
  enter(tab, "Span in mm", "900")
  tab.focus("Share for Span")
  tab.press("ctrl+z")
  expect tab.value("Span in mm") == "800"
  tab.press("ctrl+shift+z")
  expect tab.value("Span in mm") == "900"
  tab.press_in("Chord in mm", "ctrl+z")
  expect tab.is_disabled("Redo")
}

test "a file with a misspelled accuracy doesn't make its instrument perfect" {
  tab = open_tab("/")
  open_study(tab, downloaded(tab).replace(`"percent_of_scale": 0.085`, `"percent_of_scal": 0.085`))
  expect headline(tab) == "A $900 kit tells the wings apart"
  expect tab.has_text(css(".toast"), "That file isn't a study")
}

fn pick(tab: BrowserTab, item: Str) {
  tab.click("More")
  tab.click(item)
}

fn is_asking(tab: BrowserTab) -> Bool { tab.count(css("dialog")) == 1 }

test "Restore asks first, offers a download, and is one step to undo" {
  tab = open_tab("/")
  slide(tab, "Drag force", "62.5")
  pick(tab, "Restore the example")
  expect is_asking(tab)
  tab.click("Download this study")
  expect json.decode<Study>(tab.downloads()[0].text()).split.shares[0] == 625 and is_asking(tab)
  tab.click("Cancel")
  tab.reload()
  expect headline(tab) == "A $1,325 kit tells the wings apart"
  pick(tab, "Restore the example")
  tab.click("Restore")
  expect headline(tab) == "A $900 kit tells the wings apart" and not is_asking(tab)
  tab.click("Undo")
  expect headline(tab) == "A $1,325 kit tells the wings apart"
}

test "the unchanged example is cleared at once, but Open asks about a changed one" {
  tab = open_tab("/")
  pick(tab, "Clear the instruments and kits")
  expect not is_asking(tab) and headline(tab) == "There are no instruments yet"
  tab.click("Undo")
  enter(tab, "Span in mm", "900")
  open_study(tab, json.encode(another_study()))
  expect is_asking(tab)
  tab.press("escape")
  expect not is_asking(tab) and tab.value("Span in mm") == "900"
  tab.click("Undo")
  expect tab.value("Span in mm") == "800"
}

fn another_study() -> Study {
  var other = example_study()
  other.setup.readings.chord = 250.0
  other
}

// Each is the label of the button that goes ahead.
const replacements = ["Open", "Clear", "Restore"]

fn begin(tab: BrowserTab, replacement: Str) {
  match replacement {
    "Open" => open_study(tab, json.encode(another_study()))
    "Clear" => pick(tab, "Clear the instruments and kits")
    else => pick(tab, "Restore the example")
  }
}

fn outcome(replacement: Str, before: Study) -> Study {
  match replacement {
    "Open" => another_study()
    "Clear" => before.emptied()
    else => example_study()
  }
}

test "no kind of work is replaced until that's agreed, even if the tab wasn't told of it" {
  set_time_limit(120s)
  tab = open_tab("/")
  own = example_with(Change.all[each(0..Change.all.size)])
  for replacement in replacements {
    store_study(tab, example_study())
    store_study(tab, own, is_heard: false)
    begin(tab, replacement)
    expect stored_study(tab) == own
    tab.click("Cancel")
    expect stored_study(tab) == own and tab.is_disabled("Undo")
    begin(tab, replacement)
    tab.click(replacement)
    expect stored_study(tab) == outcome(replacement, own)
    tab.click("Undo")
    expect stored_study(tab) == own and tab.is_disabled("Undo")
  }
}

test "an answer doesn't cover work that the tab hadn't heard of when it was given" {
  tab = open_tab("/")
  replacement = replacements[each(0..3)]
  enter(tab, "Span in mm", "900")
  begin(tab, replacement)
  theirs = example_with(:top_speed)
  store_study(tab, theirs, is_heard: false)
  if is_asking(tab) { tab.click(replacement) }
  expect stored_study(tab) == theirs
    and tab.has_text(css("dialog"), "Another tab has changed the study")
  tab.click(replacement)
  expect stored_study(tab) == outcome(replacement, theirs)
}

test "declining leaves what can be undone and redone, and a drag that's under way" {
  tab = open_tab("/")
  replacement = replacements[each(0..3)]
  enter(tab, "Span in mm", "900")
  enter(tab, "Chord in mm", "310")
  tab.click("Undo")
  slide(tab, "Drag force", "50")
  begin(tab, replacement)
  expect is_asking(tab)
  tab.press("ctrl+z")
  tab.press("escape")
  expect shares(tab)[0] == "50.0"
  slide(tab, "Drag force", "30")
  tab.click("Redo")
  expect tab.value("Chord in mm") == "310"
  for _ in 0..2 { tab.click("Undo") }
  expect stored_study(tab) == example_study() and tab.is_disabled("Undo")
}

test "the question says what would be lost, and no more" {
  tab = open_tab("/")
  (change, named) = each(
    (Change.top_speed, "The readings"),
    (Change.share, "The shares and their locks"),
    (Change.lock, "The shares and their locks"),
    (Change.source, "The choice of common sources"),
    (Change.availability, "1 instrument"),
    (Change.kit_name, "1 saved kit"),
    (Change.fastest, "The test speeds"),
  )
  store_study(tab, example_with(change))
  begin(tab, "Restore")
  expect tab.texts(css("dialog li")) == [named]
  tab.click("Cancel")
  begin(tab, "Clear")
  expect tab.texts(css("dialog li")) == ["18 instruments", "3 saved kits"]
}

test "nothing is asked if nothing would change" {
  tab = open_tab("/")
  replacement = replacements[each(0..3)]
  store_study(tab, outcome(replacement, another_study()))
  begin(tab, replacement)
  expect not is_asking(tab) and tab.is_disabled("Undo")
  expect tab.has_text(css(".toast"), "That's the same as what's here already.")
}

test "the download that's offered has what another tab has saved meanwhile" {
  tab = open_tab("/")
  enter(tab, "Span in mm", "900")
  begin(tab, "Restore")
  store_study(tab, another_study(), is_heard: each(true, false))
  tab.click("Download this study")
  expect json.decode<Study>(tab.downloads()[0].text()) == another_study()
  expect tab.has_text(css("dialog"), "Another tab has changed the study")
}

test "a phone shows the whole question" {
  tab = open_tab("/")
  enter(tab, "Span in mm", "900")
  tab.resize(360, 740)
  begin(tab, "Restore")
  expect tab.is_visible("From this study, you'd lose:")
  expect not tab.overflows_horizontally(css("dialog"))
}

const hobby_accuracy = `"percent_of_reading":0,"percent_of_scale":0.085,"fixed_error":0,`

fn example_file_with(accuracy: Str) -> Text {
  sound = json.encode(example_study())
  expect sound.contains(hobby_accuracy)
  sound.replace(hobby_accuracy, accuracy)
}

test "a file is refused if an instrument's accuracy is zero or left out" {
  tab = open_tab("/")
  slide(tab, "Drag force", "62.5")
  open_study(tab, example_file_with(each(hobby_accuracy.replace("0.085", "0"), "")))
  expect not is_asking(tab) and tab.has_text(css(".toast"), "Hobby load cell")
  expect headline(tab) == "A $1,325 kit tells the wings apart"
}

test "a study that the browser has saved with a perfect instrument still opens" {
  tab = open_tab("/")
  store_text(tab, example_file_with(each(hobby_accuracy.replace("0.085", "0"), "")))
  tab.reload()
  expect headline(tab) == "A $565 kit tells the wings apart" and tab.count(role(:alert)) == 0
}

// The example, as the page saved it before it had test speeds.
const older_study: [u8] = embed "older_study.json"

test "an older file or saved study opens with no test speeds or pins, and its kits are as they were" {
  tab = open_tab("/")
  text = older_study.utf8_lossy()
  if each(true, false) { open_study(tab, text) } else { store_text(tab, text) }
  tab.reload()
  tab.click("Wind speeds")
  expect entered_speeds(tab) == ("", "")
    and pins(tab).all(it => it == "")
    and tab.count(role(:alert)) == 0
  expect tab.texts(css(".kits .summary"))[1..]
    == ["Good from 29.2 to 40.8 m/s", "Good from 16.2 to 60.0 m/s", "Good from 11.9 to 43.6 m/s"]
  expect tab.count(css("button", text: "Load shares")) == 3
  begin(tab, "Restore")
  expect tab.has_text(css("dialog"), "would be lost, but it would gain test speeds")
}

test "a file is refused if a test speed isn't in whole tenths from 0.1 up" {
  tab = open_tab("/")
  open_study(tab, downloaded(tab).replace(`"slowest": 20.0`, `"slowest": ` + each("0", "20.05")))
  expect tab.has_text(css(".toast"), "That file isn't a study") and tab.is_disabled("Undo")
}

test "test speeds and pins are named before they're lost, and come back from a download" {
  tab = open_speeds()
  test_at(tab, "25", "50")
  pin(tab, "Drag force", "Sting balance")
  file = downloaded(tab)
  begin(tab, "Restore")
  expect tab.texts(css("dialog li")) == ["The test speeds", "The pins"]
  tab.click("Restore")
  expect entered_speeds(tab) == ("20.0", "45.0") and pins(tab)[0] == ""
  open_study(tab, file)
  expect entered_speeds(tab) == ("25.0", "50.0") and pins(tab)[0] == "3"
  expect found_price(tab) == "$1,240"
  begin(tab, "Clear")
  expect tab.texts(css("dialog li")) == ["The pins", "18 instruments", "3 saved kits"]
  tab.click("Clear")
  expect stored_study(tab).test_speeds.slowest == 25
    and stored_study(tab).pins.all(it => it is none)
}

test "a file is refused if it pins an instrument that's missing or of the wrong kind" {
  tab = open_tab("/")
  sound = json.encode(example_with(:pin))
  open_study(tab, sound.replace(`"pins":[3,`, `"pins":[` + each("99,", "16,")))
  expect tab.texts(css(".toast span")) == [
    "That file isn't a study from this page, so nothing has changed. The file may pin only an instrument that it lists, of the measurement's kind.",
  ]
  expect tab.is_disabled("Undo")
}

test "whatever is wrong with a file, the reason starts with the field or with the file" {
  tab = open_tab("/")
  sound = json.encode(example_study())
  (text, reason): (Text, Str) = each(
    ("", ". The file must be JSON, but is empty."),
    ("hello", ". The file must be JSON, but has a syntax error at byte 0."),
    ("[]", ". The file must be an object."),
    (sound.replace(`"id":12`, `"id":11`), `. The file breaks a rule on "setup" and "kits".`),
    (sound.replace(`"pins":[null,`, `"pins":[`), `: "pins": must have exactly 6 items`),
  )
  open_study(tab, text)
  expect tab.texts(css(".toast span"))
    == ["That file isn't a study from this page, so nothing has changed{reason}"]
}

test "if nothing would be lost, the question says what would change" {
  tab = open_tab("/")
  enter(tab, "Span in mm", "900")
  var file = stored_study(tab)
  file.set_pin(:drag, 3)
  open_study(tab, json.encode(file))
  expect tab.is_visible("Nothing in this study would be lost, but it would gain pins.")
  tab.click("Open")
  expect tab.is_visible("Opened the study. Undo brings back what was here.")
    and stored_study(tab) == file
  file.setup.instruments.push(Instrument { ..file.setup.instruments[0], id: 19, name: "Spare" })
  open_study(tab, json.encode(file))
  expect tab.is_visible(
    "Nothing in this study would be lost, but its list of instruments or kits would change."
  )
}
