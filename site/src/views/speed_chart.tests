import test_tabs { BrowserTab, css, open_tab }
import ../helpers { answer, enter }

with test_tabs

fn open_chart() -> BrowserTab {
  tab = open_tab("/")
  tab.click("Wind speeds")
  tab
}

fn drawn(tab: BrowserTab, kit: Str) -> List<Text> {
  (tab.attribute(css("polyline.kit-{kit}"), "points") else "").split(' ').list().map(it => Text(it))
}

test "a line goes through its kit's errors, and ends where a range does" {
  tab = open_chart()
  _ = answer(tab)
  expect tab.count(css("polyline")) == 5
  expect tab.attribute(css(".limit-line"), "y1") == "60"

  // The errors are 2.305% at 20 m/s and 1.188% at 35 m/s, on a scale up to 4.167% and 60 m/s.
  line = drawn(tab, "unsaved")
  expect line.has("33.33,44.67") and line.has("58.33,71.48")
  expect line.last()?.starts_with("68.00,") == true
  expect drawn(tab, "2").last()?.starts_with("100.00,") == true
}

test "the slider reads off every kit at one speed" {
  tab = open_chart()
  expect tab.texts(css(".kits .probed"))[0] == "At 30.0 m/s: ±1.36%, good enough"
  tab.type("Wind speed to look at", "20")
  expect tab.texts(css(".kits .probed"))[0] == "At 20.0 m/s: ±2.31%, too coarse"
  tab.type("Wind speed to look at", "45")
  expect tab.texts(css(".kits .probed"))[0] == "At 45.0 m/s: Pressure transducer out of range"
  expect tab.attribute(css(".probe"), "x1") == "75"
  enter(tab, "Top speed in m/s", "40")
  expect tab.texts(css(".kits .probed"))[0] == "At 40.0 m/s: ±1.09%, good enough"
}

test "with nothing allowed, there's nothing to draw" {
  tab = open_chart()
  enter(tab, "Wing A in N", "1.475")
  expect drawn(tab, "1") == [""]
}

fn shoestring(tab: BrowserTab, part: Str) -> Text { tab.texts(css(".kit-1 .{part}")).join("") }

test "before the dot is moved, a kit that's out of range at its speed says so" {
  tab = open_tab("/")
  enter(tab, "Dynamic pressure in Pa", "999")
  enter(tab, "Temperature in °C", "21")
  tab.click("Wind speeds")
  expect shoestring(tab, "probed") == "At 40.9 m/s: Pressure transducer out of range"
  expect shoestring(tab, "summary") == "Good from 37.6 to 40.8 m/s"
  expect shoestring(tab, "kit-shares") == ""
}

test "before the dot is moved, a kit that's good enough at its speed says so" {
  tab = open_tab("/")
  enter(tab, "Wing A in N", "1.523")
  enter(tab, "Dynamic pressure in Pa", "542")
  tab.click("Wind speeds")
  expect shoestring(tab, "probed") == "At 30.1 m/s: ±1.60%, good enough"
  expect shoestring(tab, "summary") == "Good from 30.1 to 40.8 m/s"
  expect shoestring(tab, "kit-shares")
    == "Shares of the allowed error: Drag force 52% (the most) · Dynamic pressure 17% · Air pressure 2% · Air temperature 5% · Chord 16% · Span 8% · Unused 0%"
}
