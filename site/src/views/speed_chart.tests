import random
import test_tabs { BrowserTab, css, open_tab }
import ../helpers { enter, kit_answer, open_speeds, store_study }
import ../rules/study { example_study }

with test_tabs

fn drawn(tab: BrowserTab, kit: Str) -> List<Text> {
  (tab.attribute(css("polyline.kit-{kit}"), "points") else "").split(' ').list().map(it => Text(it))
}

test "a line goes through its kit's errors, and ends where a range does" {
  tab = open_speeds()
  _ = kit_answer(tab)
  expect tab.count(css("polyline")) == 5
  expect tab.attribute(css(".limit-line"), "y1") == "60"

  // The errors are 2.305% at 20 m/s and 1.188% at 35 m/s, on a scale up to 4.167% and 60 m/s.
  line = drawn(tab, "unsaved")
  expect line.has("33.33,44.67") and line.has("58.33,71.48")
  expect line.last()?.starts_with("68.00,") == true
  expect drawn(tab, "2").last()?.starts_with("100.00,") == true
}

test "the slider reads off every kit at one speed" {
  tab = open_speeds()
  expect tab.texts(css(".kits .probed"))[0] == "At 30.0 m/s: ±1.36%, good enough"
  tab.type("Wind speed to look at", "20")
  expect tab.texts(css(".kits .probed"))[0] == "At 20.0 m/s: ±2.31%, too coarse"
  tab.type("Wind speed to look at", "45")
  expect tab.texts(css(".kits .probed"))[0] == "At 45.0 m/s: Pressure transducer out of range"
  expect tab.attribute(css(".probe"), "x1") == "75"
  enter(tab, "Top speed in m/s", "40")
  expect tab.texts(css(".kits .probed"))[0] == "At 40.0 m/s: ±1.09%, good enough"
}

test "with nothing allowed, there's nothing to draw" {
  tab = open_speeds()
  enter(tab, "Wing A in N", "1.475")
  expect drawn(tab, "1") == [""]
}

fn shoestring(tab: BrowserTab, part: Str) -> Text { tab.texts(css(".kit-1 .{part}")).join("") }

test "before the dot is moved, a kit that's out of range at its speed says so" {
  tab = open_tab("/")
  enter(tab, "Dynamic pressure in Pa", "999")
  enter(tab, "Temperature in °C", "21")
  tab.click("Wind speeds")
  expect shoestring(tab, "probed") == "At 40.9 m/s: Pressure transducer out of range"
  expect shoestring(tab, "summary") == "Good from 37.6 to 40.8 m/s"
  expect shoestring(tab, "kit-shares") == ""
}

test "before the dot is moved, a kit that's good enough at its speed says so" {
  tab = open_tab("/")
  enter(tab, "Wing A in N", "1.523")
  enter(tab, "Dynamic pressure in Pa", "542")
  tab.click("Wind speeds")
  expect shoestring(tab, "probed") == "At 30.1 m/s: ±1.60%, good enough"
  expect shoestring(tab, "summary") == "Good from 30.1 to 40.8 m/s"
  expect shoestring(tab, "kit-shares")
    == "Shares of the allowed error: Drag force 52% (the most) · Dynamic pressure 17% · Air pressure 2% · Air temperature 5% · Chord 16% · Span 8% · Unused 0%"
}

// The numbers in a text, apart from percentages.
fn speeds_in(text: Str) -> List<F64> { text.split(' ').list().filter_map(it => it.to_float()) }

test "wherever the readings or the top speed put the dot, all is said of just the speed that's shown" {
  set_time_limit(120s)
  var rng = random.new(1)
  tab = open_tab("/")
  for round in 0..16 {
    // These are near an end of a kit's good speeds, or below the slowest that's tried.
    var study = example_study()
    edit entered = study.setup.readings
    entered.temperature = 15.0 + 10.0 * rng.float()
    match round % 4 {
      0 => entered.dynamic_pressure = 998.0 + 4.0 * rng.float()
      1 => (entered.drag_a, entered.dynamic_pressure) = (1.523, 541.0 + 2.0 * rng.float())
      2 => entered.top_speed = 29.0 + 0.4 * rng.float()
      else => (entered.dynamic_pressure, entered.air_pressure, entered.temperature) =
        (0.1, 2000.0, -200.0)
    }

    nearest = List
        .filled_by(600, i => F64(i + 1) / 10.0)
        .filter(it => it <= entered.top_speed)
        .min_by(it => (it - entered.speed()).abs())
      else panic("no speed is tried")
    store_study(tab, study)
    for section in ["Budget", "Wind speeds"] { tab.click(section) }
    _ = kit_answer(tab)
    for kit in [".kit-1", ".kit-2", ".kit-3"] {
      verdict = tab.texts(css("{kit} .probed")).join("")
      ends = speeds_in(tab.texts(css("{kit} .summary")).join(""))
      expect speeds_in(verdict) == [nearest]
      expect verdict.ends_with("good enough") == ends.chunks(2).any(it => it[0] <= nearest <= it[1])
    }

    unmoved = tab.texts(css(".findings, .kit-shares"))
    for speed in ["5", nearest.to_fixed(1)] { tab.type("Wind speed to look at", speed) }
    expect tab.texts(css(".findings, .kit-shares")) == unmoved
  }
}

test "a lower top speed holds the dot back, and a higher one lets it return to where it was put" {
  tab = open_speeds()
  tab.type("Wind speed to look at", "45")
  enter(tab, "Top speed in m/s", "29.16")
  expect tab.texts(css(".kit-2 .findings > *"))
    == ["Good from 16.2 to 29.1 m/s", "At 29.1 m/s: ±0.876%, good enough"]
  enter(tab, "Top speed in m/s", "60")
  expect tab.texts(css(".kit-2 .probed")) == ["At 45.0 m/s: ±0.719%, good enough"]
}
