import test_tabs { BrowserTab, css, role }
import ../helpers { coverages, enter, entered_speeds, open_speeds, test_at }

with test_tabs

fn marks(tab: BrowserTab) -> List<F64> {
  if tab.count(css(".tested")) == 0 { return [] }
  [1, 2].filter_map(nth => tab.attribute(css(".tested-end:nth-of-type({nth})"), "x1")?.to_float())
}

fn needs(tab: BrowserTab) -> List<Text> { tab.texts(css(".speeds-needed")) }

test "the chart marks the test speeds, which may be equal or at either limit" {
  tab = open_speeds()
  expect entered_speeds(tab) == ("20.0", "45.0")
  test_at(tab, "15", "45")
  expect marks(tab) == [25.0, 75.0] and tab.attribute(css(".tested"), "width") == "50"
  test_at(tab, "30", "30.0")
  expect marks(tab) == [50.0, 50.0]
  test_at(tab, "0.1", "60")
  expect marks(tab)[1] == 100.0 and needs(tab).is_empty()
}

test "speeds that are missing, backward or past the top speed aren't used" {
  tab = open_speeds()
  (slowest, fastest, need) = each(
    ("", "45", "Enter both the slowest and the fastest speed that you test at."),
    ("20", " ", "Enter both the slowest and the fastest speed that you test at."),
    ("45", "20", "Enter a slowest speed that's no faster than the fastest."),
    ("20", "60.1", "Enter speeds up to the tunnel's top speed of 60 m/s."),
    ("20", "5000", "Enter speeds up to the tunnel's top speed of 60 m/s."),
  )
  test_at(tab, slowest, fastest)
  expect needs(tab) == [need] and marks(tab).is_empty() and coverages(tab).is_empty()
}

test "the test speeds are held to the top speed as it changes" {
  tab = open_speeds()
  enter(tab, "Top speed in m/s", "44.99")
  expect needs(tab) == ["Enter speeds up to the tunnel's top speed of 44.99 m/s."]
  enter(tab, "Top speed in m/s", "45")
  expect needs(tab).is_empty() and marks(tab)[1] == 100.0
}

test "a speed that isn't in whole tenths from 0.1 up is refused" {
  tab = open_speeds()
  enter(tab, "Slowest in m/s", each("0", "-3", "20.05", "slow"))
  expect tab.texts(role(:alert))
    == ["Enter a speed in whole tenths, from 0.1 up. Still using 20.0."]
  enter(tab, "Slowest in m/s", "20")
  expect tab.count(role(:alert)) == 0 and tab.is_disabled("Undo")
}

test "test speeds are undone, kept by Clear and saved" {
  tab = open_speeds()
  test_at(tab, "25.5", "50")
  tab.click("Undo")
  for step in ["More", "Clear the instruments and kits", "Clear"] { tab.click(step) }
  tab.reload()
  tab.click("Wind speeds")
  expect entered_speeds(tab) == ("25.5", "45.0")
}

test "Undo takes away a refusal only from the field whose value it changes" {
  tab = open_speeds()
  for (slowest, chord) in [("25", "310"), ("20.05", "wide")] {
    enter(tab, "Slowest in m/s", slowest)
    enter(tab, "Chord in mm", chord)
  }

  bad_speed = "Enter a speed in whole tenths, from 0.1 up. Still using 25.0."
  expect tab.texts(role(:alert)) == ["Enter a number from 1 to 100000. Still using 310.", bad_speed]
  tab.click("Undo")
  expect tab.value("Chord in mm") == "300" and tab.value("Slowest in m/s") == "20.05"
  expect tab.texts(role(:alert)) == [bad_speed]
  tab.click("Undo")
  expect tab.value("Slowest in m/s") == "20.0" and tab.count(role(:alert)) == 0
}
