// The files that Open refuses, and the reasons that it gives.
import json
import test_tabs { css, open_tab }
import ../helpers {
  downloaded, example_with, headline, is_asking, open_study, slide, with_perfect_hobby_cell,
}
import ../rules/study { example_study }

with test_tabs

test "a file that's damaged or breaks a rule changes nothing" {
  tab = open_tab("/")
  (sound, damaged) = each(
    ("\{", "["),
    ("170", "171"),
    (`"id": 12`, `"id": 11`),
    (`"high": 20`, `"high": -20`),
    (`"span": 800`, `"span": 0`),
  )
  text = downloaded(tab)
  expect text.contains(sound)
  open_study(tab, text.replace(sound, damaged))
  expect tab.has_text(css(".toast"), "That file isn't a study") and tab.is_disabled("Undo")
}

test "a file with a misspelled accuracy doesn't make its instrument perfect" {
  tab = open_tab("/")
  open_study(tab, downloaded(tab).replace(`"percent_of_scale": 0.085`, `"percent_of_scal": 0.085`))
  expect headline(tab) == "A $900 kit tells the wings apart"
  expect tab.has_text(css(".toast"), "That file isn't a study")
}

test "a file is refused if an instrument's accuracy is zero or left out" {
  tab = open_tab("/")
  slide(tab, "Drag force", "62.5")
  open_study(tab, with_perfect_hobby_cell(is_left_out: each(false, true)))
  expect not is_asking(tab) and tab.has_text(css(".toast"), "Hobby load cell")
  expect headline(tab) == "A $1,325 kit tells the wings apart"
}

test "a file is refused if a test speed isn't in whole tenths from 0.1 up" {
  tab = open_tab("/")
  open_study(tab, downloaded(tab).replace(`"slowest": 20.0`, `"slowest": ` + each("0", "20.05")))
  expect tab.has_text(css(".toast"), "That file isn't a study") and tab.is_disabled("Undo")
}

test "a file is refused if it pins an instrument that's missing or of the wrong kind" {
  tab = open_tab("/")
  sound = json.encode(example_with(:pin))
  open_study(tab, sound.replace(`"pins":[3,`, `"pins":[` + each("99,", "16,")))
  expect tab.texts(css(".toast span")) == [
    "That file isn't a study from this page, so nothing has changed. The file may pin only an instrument that it lists, of the measurement's kind.",
  ]
  expect tab.is_disabled("Undo")
}

test "whatever is wrong with a file, the reason starts with the field or with the file" {
  tab = open_tab("/")
  sound = json.encode(example_study())
  (text, reason): (Text, Str) = each(
    ("", ". The file must be JSON, but is empty."),
    ("hello", ". The file must be JSON, but has a syntax error at byte 0."),
    ("[]", ". The file must be an object."),
    (sound.replace(`"id":12`, `"id":11`), `. The file breaks a rule on "setup" and "kits".`),
    (sound.replace(`"pins":[null,`, `"pins":[`), `: "pins": must have exactly 6 items`),
  )
  open_study(tab, text)
  expect tab.texts(css(".toast span"))
    == ["That file isn't a study from this page, so nothing has changed{reason}"]
}
