import test_tabs { BrowserTab, css }
import ../helpers { enter, kit_answer, open_speeds, slide }

with test_tabs

const cheapest = ".kit-found"
const budgets = ".kit-unsaved"
const shoestring = ".kit-1"
const all_rounder = ".kit-2"
const light_winds = ".kit-3"

fn pick(tab: BrowserTab, speed: Str) {
  _ = kit_answer(tab)
  tab.type("Wind speed to look at", speed)
}

fn line(tab: BrowserTab, kit: Str) -> Text { tab.texts(css("{kit} .kit-shares")).join("") }

fn percents(tab: BrowserTab, kit: Str) -> List<Int> {
  line(tab, kit).split(' ').list().filter_map(word => word.cut('%').0.to_int())
}

fn standing_out(tab: BrowserTab, kit: Str) -> List<Text> {
  tab.texts(css("{kit} .kit-shares strong"))
}

test "a kit's line is of its own instruments, whatever the sliders say" {
  tab = open_speeds()
  pick(tab, "30")
  before = line(tab, shoestring)
  expect before
    == "Shares of the allowed error: Drag force 48% (the most) · Dynamic pressure 16% · Air pressure 2% · Air temperature 4% · Chord 15% · Span 7% · Unused 8%"
  expect standing_out(tab, shoestring) == ["Drag force 48%"]
  expect percents(tab, budgets) == [22, 16, 2, 4, 15, 7, 34]
  tab.click("Budget")
  slide(tab, "Drag force", "55")
  tab.click("Wind speeds")
  pick(tab, "30")
  expect line(tab, shoestring) == before
}

test "a kit that's too coarse has shares of its own error, and no Unused" {
  tab = open_speeds()
  pick(tab, "20")
  expect percents(tab, cheapest) == [82, 8, 0, 1, 2, 1, 6]
  expect line(tab, shoestring)
    == "Shares of the kit's own error: Drag force 65% (the most) · Dynamic pressure 26% · Air pressure 1% · Air temperature 1% · Chord 5% · Span 2%"
}

test "the measurement that stands out follows the dot" {
  tab = open_speeds()
  pick(tab, "35")
  expect percents(tab, budgets) == [14, 9, 2, 4, 15, 7, 49]
  expect standing_out(tab, budgets) == ["Chord 15%"]
  expect percents(tab, all_rounder) == [6, 2, 2, 4, 4, 4, 78]
}

test "a line totals 100 where the nearest percents wouldn't" {
  tab = open_speeds()
  pick(tab, "25.2")

  // They're 38.03, 32.13, 2.21, 4.35, 15.04, 7.05 and 1.20.
  expect percents(tab, budgets) == [38, 32, 2, 5, 15, 7, 1]
}

test "a kit that's out of range has no line" {
  tab = open_speeds()
  pick(tab, "45")
  for kit in [shoestring, light_winds, budgets] { expect line(tab, kit) == "" }
  expect percents(tab, cheapest) == [7, 1, 0, 1, 2, 1, 88]
}

test "a line follows the common sources and the readings" {
  tab = open_speeds()
  tab.click("Budget")
  for name in ["Drag force", "Dynamic pressure"] { tab.type("Source of error for {name}", "b") }
  tab.click("Wind speeds")
  pick(tab, "20")
  expect percents(tab, all_rounder) == [51, 24, 2, 4, 4, 4, 11]
  enter(tab, "Wing A in N", "1.5")
  expect percents(tab, all_rounder) == [57, 27, 2, 5, 4, 5]
}

test "a kit that has lost an instrument has no line, until that's undone" {
  tab = open_speeds()
  tab.click("Instruments")
  tab.click("Remove Hobby load cell")
  tab.click("Wind speeds")
  for speed in ["20", "45", "30"] {
    pick(tab, speed)
    expect line(tab, shoestring) == ""
  }

  tab.click("Undo")
  expect percents(tab, shoestring) == [48, 16, 2, 4, 15, 7, 8]
}

test "the lines fit a phone" {
  tab = open_speeds()
  tab.resize(320, 740)
  pick(tab, "20")
  expect tab.count(css(".kit-shares")) == 5
  expect not tab.overflows_horizontally(css("html, .kit-shares"))
}
