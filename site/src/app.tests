import test_tabs { BrowserTab, css, open_tab, role, wait }
import ./helpers {
  enter, find_cheapest_split, headline, hint, kit_answer, limits, slide, store_study, stored_study,
}

with test_tabs

test "the first visit shows the example's kit, speed and coefficients" {
  tab = open_tab("/")
  expect headline(tab) == "A $900 kit tells the wings apart"
  expect tab.has_text(css(".verdict p"), "to ±1.36%. The error bars would touch at ±1.67%,")
  expect tab.texts(css(".speed")) == ["These readings are at 30.0 m/s."]
  expect tab.texts(css(".verdict text")) == ["Wing A: Cd 0.01177", "Wing B: Cd 0.01138"]
}

test "README.md's example runs as it's shown" {
  tab = open_tab("/")
  expect headline(tab) == "A $900 kit tells the wings apart" and limits(tab)[0] == "±0.0135 N"
  enter(tab, "Percent for Drag force", "62.5")
  expect headline(tab) == "A $1,325 kit tells the wings apart" and limits(tab)[0] == "±0.0194 N"
  expect tab.has_text(css(".part-0 .choice small"), "Buy for $45")
  find_cheapest_split(tab)
  expect headline(tab) == "A $565 kit tells the wings apart"
  expect hint(tab) == "This is the cheapest split. The kit costs $760 less."
  tab.click("Wind speeds")
  expect tab.is_visible("Budget's kit saved")
  expect tab.texts(css(".kit-1 :is(h3, .summary)"))
    == ["Shoestring $565", "Good from 29.2 to 40.8 m/s"]
  expect kit_answer(tab)
    == ["The cheapest kit for 20.0 to 45.0 m/s is $1,660, with ±1.62% at 20.0 m/s."]
  expect tab.texts(css(".found .names, .totals")) == [
    "Bending beam cell · Betz micromanometer · Digital barometer · Type K thermocouple · Steel rule",
    "$560 to buy and $1,100 to borrow",
  ]
}

test "the error bars are drawn to scale, and don't overlap" {
  tab = open_tab("/")
  ends = [(1, "x1"), (1, "x2"), (4, "x1"), (4, "x2")].map(((nth, name)) => {
    tab.attribute(css(".verdict line:nth-of-type({nth})"), name)?.to_float()?.to_fixed(0) else ""
  })

  // The 360 pixels from x = 20 stand for the 0.1 N from 1.45042 N.
  expect ends == ["214", "363", "36", "181"]
}

test "wings that are closer together need a dearer kit, and then can't be told apart" {
  tab = open_tab("/")
  enter(tab, "Wing A in N", "1.5")
  expect headline(tab) == "A $2,730 kit tells the wings apart"
  enter(tab, "Wing A in N", "1.488")
  expect headline(tab) == "2 shares are too tight to meet"
  expect tab.has_text(css(".verdict p"), "Give drag force and dynamic pressure more of the ±0.439%")
  expect tab.count(css(".error-bar")) == 0
  enter(tab, "Wing A in N", "1.485")
  expect headline(tab) == "No kit can tell these wings apart" and tab.count(css(".error-bar")) == 0
  enter(tab, "Wing A in N", "1.475")
  expect headline(tab) == "These wings have the same drag"
}

test "each field changes its own reading" {
  tab = open_tab("/")
  for (field, text) in [
    ("Wing A in N", "3"), ("Wing B in N", "4"), ("Dynamic pressure in Pa", "1000"),
    ("Air pressure in kPa", "90"), ("Temperature in °C", "-5"), ("Top speed in m/s", "40"),
    ("Chord in mm", "200"), ("Span in mm", "500"),
  ] {
    enter(tab, field, text)
  }

  expect tab.texts(css(".verdict text")) == ["Wing A: Cd 0.03000", "Wing B: Cd 0.04000"]
  expect tab.texts(css(".speed")) == ["These readings are at 41.4 m/s."]
  expect tab.is_visible("That's faster than the tunnel's top speed.")
}

test "a reading that makes no sense is refused, with the reason" {
  tab = open_tab("/")
  enter(tab, "Chord in mm", each("0", "-3", "wide", ""))
  expect tab.texts(role(:alert)) == ["Enter a number from 1 to 100000. Still using 300."]
  expect tab.is_disabled("Undo")
  enter(tab, "Chord in mm", "300")
  expect tab.count(role(:alert)) == 0
}

test "a change outlasts a reload, and can be undone and redone before that" {
  tab = open_tab("/")
  enter(tab, "Wing A in N", "1.5")
  tab.click("Undo")
  expect tab.value("Wing A in N") == "1.525" and tab.is_disabled("Undo")
  tab.click("Redo")
  tab.reload()
  expect tab.value("Wing A in N") == "1.5"
}

test "the keyboard undoes and redoes, but leaves a field its own undo" {
  tab = open_tab("/")
  enter(tab, "Span in mm", "900")
  tab.focus("Share for Span")
  tab.press("ctrl+z")
  expect tab.value("Span in mm") == "800"
  tab.press("ctrl+shift+z")
  expect tab.value("Span in mm") == "900"
  tab.press_in("Chord in mm", "ctrl+z")
  expect tab.is_disabled("Redo")
}

test "one tab can't undo over another's work" {
  (first, second) = (open_tab("/"), open_tab("/"))
  enter(first, "Wing A in N", "1.5")
  enter(second, "Span in mm", "900")
  expect first.value("Span in mm") == "900" and second.value("Wing A in N") == "1.5"
  expect first.is_disabled("Undo")
}

test "the method opens and closes" {
  tab = open_tab("/")
  tab.click("How it works")
  expect tab.has_text(role(:dialog), "U = |A − B| / (A + B)")
  expect tab.has_text(role(:dialog), "the cheapest that covers the test speeds")
  expect tab.has_text(role(:dialog), "a line of shares for the dot's speed")
  tab.click("Close")
  expect tab.count(role(:dialog)) == 0
}

test "every section fits a phone" {
  tab = open_tab("/")
  tab.resize(360, 740)
  for section in ["Budget", "Wind speeds", "Instruments"] {
    tab.click(section)
    expect not tab.overflows_horizontally(css("html"))
  }
}

fn slider_depth(tab: BrowserTab) -> F64 {
  tab.bounding_box("Share for Span").y - tab.bounding_box(css("h1")).y
}

test "a slider stays where it is while it's dragged, whatever the page says meanwhile" {
  set_time_limit(120s)
  tab = open_tab("/")
  tab.resize(each(360, 680, 820, 1020, 1180, 1440), 900)
  before = slider_depth(tab)
  for percent in ["0", "40", "80", "95"] {
    slide(tab, "Span", percent)
    expect slider_depth(tab).is_near(before, 0.5)
  }
}

test "the sliders stay where they are while the search makes the budget's kit one that's saved" {
  set_time_limit(120s)
  tab = open_tab("/")
  tab.resize(each(400, 780), 900)
  before = (slider_depth(tab), tab.bounding_box("Find the cheapest split").width)
  tab.click("Find the cheapest split")
  expect tab.bounding_box("Find the cheapest split").width.is_near(before.1, 0.5)
  wait(1s)
  expect tab.is_visible("Budget's kit saved") and slider_depth(tab).is_near(before.0, 0.5)
}

test "nothing that's pressed or typed at random breaks the page" {
  set_time_limit(120s)
  tab = open_tab("/")
  tab.click(each("Budget", "Wind speeds", "Instruments"))
  tab.run_random_steps(30)
}

test "on a phone, the readings unfold" {
  tab = open_tab("/")
  tab.resize(360, 740)
  expect not tab.is_visible("Wing A in N")
  tab.click("Readings at 30.0 m/s")
  expect tab.is_visible("Wing A in N")
}

test "the sliders still work when the browser can't save" {
  tab = open_tab("/")
  tab.set_storage_full(true)
  for percent in ["50", "62.5"] { slide(tab, "Drag force", percent) }
  expect headline(tab) == "A $1,325 kit tells the wings apart"
}

test "a laminar boundary layer makes the air count for more" {
  tab = open_tab("/")
  tab.type("Boundary layer", "laminar")
  expect tab.texts(css(".strength")) == ["×1.00", "×0.75", "×0.25", "×0.64", "×0.50", "×1.00"]
}

// Another tab changes the span and locks its share, while this one is frozen and isn't told.
fn miss_a_change(tab: BrowserTab) {
  var theirs = stored_study(tab)
  theirs.setup.readings.span = 900.0
  theirs.split.set_locked(5, true)
  tab.hide()
  store_study(tab, theirs, is_heard: false)
  tab.show()
}

test "a tab that was asleep doesn't save its old study over another's work" {
  tab = open_tab("/")
  enter(tab, "Wing A in N", "1.5")
  miss_a_change(tab)
  enter(tab, "Chord in mm", "310")
  tab.reload()
  expect tab.value("Span in mm") == "900" and tab.value("Chord in mm") == "310"
}

// A control that has to be pressed first, and then the one that makes a change.
const presses = [
  ("Budget", "Undo"),
  ("Undo", "Redo"),
  ("Budget", "Even out"),
  ("Budget", "Find the cheapest split"),
  ("Budget", "Lock Chord"),
  ("Save the budget's kit", "Save"),
  ("Wind speeds", "Remove Shoestring"),
  ("Instruments", "Remove Microbalance"),
  ("Instruments", "Microbalance is available"),
  ("More", "Clear the instruments and kits"),
]

test "whichever control is used next, it keeps a change that the tab wasn't told of" {
  set_time_limit(120s)
  tab = open_tab("/")
  slide(tab, "Drag force", "31")
  if presses.get(each(0..=presses.size)) is some((opener, control)) {
    tab.click(opener)
    miss_a_change(tab)
    tab.click(control)
    if opener == "More" { tab.click("Clear") }
    if control == "Find the cheapest split" { wait(1s) }
  } else {
    miss_a_change(tab)
    slide(tab, "Drag force", "32")
  }

  saved = stored_study(tab)
  expect saved.setup.readings.span == 900.0 and saved.split.locked[5]
}

test "changes build on each other when the browser can't save them" {
  tab = open_tab("/")
  enter(tab, "Wing A in N", "1.5")
  tab.set_storage_full(true)
  enter(tab, "Span in mm", "900")
  enter(tab, "Chord in mm", "310")
  expect tab.value("Span in mm") == "900" and tab.value("Chord in mm") == "310"
  tab.click("Undo")
  expect tab.value("Span in mm") == "900" and tab.value("Chord in mm") == "300"
}
