import test_tabs { BrowserTab, css }
import ../helpers {
  coverages, empty_the_reserve, enter, entered_speeds, find_cheapest_split, found_price, headline,
  kit_answer, open_speeds, shopping, slide, store_study, test_at,
}
import ../rules/study { example_study }

with test_tabs

fn totals(tab: BrowserTab) -> List<Text> { tab.texts(css(".totals")) }

test "the example's cheapest kit is shown like the others, with a shopping list" {
  tab = open_speeds()
  expect kit_answer(tab)
    == ["The cheapest kit for 20.0 to 45.0 m/s is $1,660, with ±1.62% at 20.0 m/s."]
  expect tab.texts(css(".found .summary")) == ["Good from 19.7 to 60.0 m/s"]
  expect tab.texts(css(".found .coverage")) == ["Covers the test speeds"]
  expect tab.count(css("polyline.kit-found")) == 1
  expect shopping(tab) == [
    "Bending beam cell | drag force | Buy | $380",
    "Betz micromanometer | dynamic pressure | Borrow | $1,100",
    "Digital barometer | air pressure | Buy | $85",
    "Type K thermocouple | air temperature | Buy | $35",
    "Steel rule | chord and span | Buy | $60",
  ]
  expect totals(tab) == ["$560 to buy and $1,100 to borrow"]
}

test "shares and locks play no part, but common sources do" {
  tab = open_speeds()
  tab.click("Budget")
  slide(tab, "Drag force", "62.5")
  tab.click("Lock Drag force")
  tab.click("Wind speeds")
  expect found_price(tab) == "$1,660"
  tab.click("Budget")
  for name in ["Drag force", "Dynamic pressure"] { tab.type("Source of error for {name}", "b") }
  tab.click("Wind speeds")
  expect found_price(tab) == "$2,060"
}

test "a tie goes to the smaller error, and a tenth more can take an instrument out of range" {
  tab = open_speeds()
  test_at(tab, "25", "40.8")
  expect found_price(tab) == "$960"
    and shopping(tab) == [
      "Bending beam cell | drag force | Buy | $380",
      "Pressure transducer | dynamic pressure | Buy | $520",
      "Airport weather report | air pressure | Borrow | $0",
      "Wall thermometer | air temperature | Borrow | $0",
      "Steel rule | chord and span | Buy | $60",
    ]
  test_at(tab, "25", "40.9")
  expect found_price(tab) == "$1,240"
    and shopping(tab)[..2] == [
      "Sting balance | drag force | Borrow | $900",
      "Handheld manometer | dynamic pressure | Buy | $160",
    ]
}

test "the kit leaves the reserve untouched" {
  tab = open_speeds()
  test_at(tab, "29.2", "40.8")
  expect found_price(tab) == "$600"
  empty_the_reserve(tab)
  expect found_price(tab) == "$565" and tab.is_disabled("Saved as Shoestring")
}

test "one instrument for chord and span can beat the cheapest split" {
  tab = open_speeds()
  var own = example_study()
  own.setup.readings.drag_a = 1.7
  own.setup.instruments[14].is_available = false
  own.setup.instruments[16].cost = 50
  store_study(tab, own)
  test_at(tab, "30", "30")
  expect found_price(tab) == "$105"
    and shopping(tab)[4] == "Steel rule | chord and span | Buy | $60"
  tab.click("Budget")
  find_cheapest_split(tab)
  expect headline(tab) == "A $155 kit tells the wings apart"
}

test "an answer is withdrawn at once by a change here or in another tab, and then worked out again" {
  (tab, other) = (open_speeds(), open_speeds())
  expect found_price(tab) == "$1,660"
  enter(if each(true, false) { tab } else { other }, "Slowest in m/s", "25")
  expect tab.count(css(".kit-found")) == 0 and totals(tab).is_empty()
  enter(other, "Fastest in m/s", "40.8")
  expect found_price(tab) == "$960" and found_price(other) == "$960"
}

test "nothing is found for speeds that can't be used" {
  tab = open_speeds()
  expect found_price(tab) == "$1,660"
  (slowest, fastest) = each(("45", "20"), ("20", "60.1"), ("", "45"))
  test_at(tab, slowest, fastest)
  expect kit_answer(tab).is_empty() and tab.count(css(".kit-found")) == 0
}

test "with no kit, one press takes the lowest slowest speed that has one, and one Undo goes back" {
  tab = open_speeds()
  test_at(tab, "15", "50")
  expect kit_answer(tab) == [
    "No kit covers 15.0 to 50.0 m/s.",
    "The lowest slowest speed that has a kit is 15.7 m/s, and that kit is $2,495.",
  ]
  tab.click("Make 15.7 m/s the slowest")
  expect entered_speeds(tab) == ("15.7", "50.0") and found_price(tab) == "$2,495"
  expect tab.is_focused(css(".found"))
  tab.click("Undo")
  expect entered_speeds(tab) == ("15.0", "50.0") and found_price(tab) == ""
}

test "the page says when even the fastest speed alone has no kit" {
  tab = open_speeds()
  test_at(tab, "5", "8")
  expect kit_answer(tab) == ["No kit covers 5.0 to 8.0 m/s.", "Not even 8.0 m/s alone has a kit."]
}

test "each measurement that has no instrument is named" {
  tab = open_speeds()
  enter(tab, "Top speed in m/s", "70")
  enter(tab, "Span in mm", "3001")
  test_at(tab, "20", "70")
  expect kit_answer(tab)[1..] == [
    "Dynamic pressure has no instrument that's available and in range at every test speed.",
    "Span has no instrument that's available and in range at every test speed.",
  ]
}

test "the kit can be saved when the budget has none, and is then like any other but has no shares" {
  tab = open_speeds()
  enter(tab, "Wing A in N", "1.485")
  test_at(tab, "35", "40")
  expect kit_answer(tab)
    == ["The cheapest kit for 35.0 to 40.0 m/s is $3,045, with ±0.319% at 35.0 m/s."]
  expect shopping(tab)[4..]
    == ["Long caliper | chord | Buy | $210", "Steel rule | span | Buy | $60"]
  tab.click("Save the cheapest kit")
  enter(tab, "Kit name", "Fast runs")
  tab.reload()
  tab.click("Wind speeds")
  expect found_price(tab) == "$3,045" and tab.is_disabled("Saved as Fast runs")
  expect tab.texts(css(".kits h3")).last() == "Fast runs $3,045"
  expect tab.texts(css(".kits .summary")).last() == "Good from 33.3 to 44.3 m/s"
  expect coverages(tab).last() == "Covers the test speeds"
  expect tab.is_visible("Load shares of Shoestring") and tab.count("Load shares of Fast runs") == 0
  tab.click("Remove Fast runs")
  expect tab.is_enabled("Save the cheapest kit")
}

test "long names fit a phone" {
  tab = open_speeds()
  var own = example_study()
  own.setup.instruments[15].name = "Steel rule ".repeat(9)
  own.set_pin(:chord, 16)
  store_study(tab, own)
  tab.resize(360, 740)
  expect found_price(tab) == "$1,660"
  tab.click("Save the cheapest kit")
  enter(tab, "Kit name", "The kit for all of the fast runs in the spring campaign")
  expect not tab.overflows_horizontally(css("html"))
}

test "equal test speeds are named as one" {
  tab = open_speeds()
  test_at(tab, "30", "30")
  expect kit_answer(tab) == ["The cheapest kit for 30.0 m/s is $565, with ±1.60% at 30.0 m/s."]
  expect tab.is_disabled("Saved as Shoestring")
  expect coverages(tab) == List.filled(4, Text("Covers the test speeds"))
}
