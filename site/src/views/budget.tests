import random
import test_tabs { css, open_tab }
import ../helpers { choices, enter, headline, limits, shares, slide, used }

with test_tabs

const first_shares: List<Text> = ["30.0", "30.0", "4.0", "6.0", "17.0", "8.0", "5.0"]

test "the example's shares, limits and instruments match a calculation by hand" {
  tab = open_tab("/")
  expect shares(tab) == first_shares
  expect used(tab) == ["21.8", "16.0", "2.2", "4.3", "15.0", "7.1", "33.6"]
  expect tab.texts(css(".strength")) == ["×1.00", "×0.90", "×0.10", "×0.25", "×0.80", "×1.00"]
  expect limits(tab) == ["±0.0135 N", "±5.48 Pa", "±3.37 kPa", "±4.70 °C", "±2.12 mm", "±2.13 mm"]
  expect choices(tab) == [
    "Bending beam cell", "Pressure transducer", "Airport weather report", "Wall thermometer",
    "Tape measure", "Tape measure",
  ]
  expect tab.texts(css(".choice small"))[..3]
    == ["±0.0115 N · Buy for $380", "±4.00 Pa · Buy for $520", "±2.50 kPa · Borrow free"]
}

test "loosening the drag force tightens every other limit, and changes the instruments" {
  tab = open_tab("/")
  slide(tab, "Drag force", "62.5")
  expect shares(tab) == ["62.5", "15.0", "2.0", "3.0", "8.5", "4.0", "5.0"]
  expect limits(tab) == ["±0.0194 N", "±3.87 Pa", "±2.38 kPa", "±3.32 °C", "±1.50 mm", "±1.51 mm"]
  expect choices(tab) == [
    "Hobby load cell", "Betz micromanometer", "Digital barometer", "Type K thermocouple",
    "Steel rule", "Steel rule",
  ]

  // The steel rule takes two readings, and is paid for once.
  expect headline(tab) == "A $1,325 kit tells the wings apart"
  expect tab.attribute(css("[aria-label='Shared out'] .bar .part-0"), "style") == "flex-grow: 625;"
}

test "both lists total exactly one hundred wherever a slider is" {
  tab = open_tab("/")
  for percent in ["0", "0.1", "33.3", "66.7", "99.9"] {
    slide(tab, "Chord", percent)
    for figures in [shares(tab), used(tab)] {
      expect figures.sum(figure => figure.replace(".", "").to_int() else panic("not a number"))
        == 1000
    }

    expect tab.texts(css(".total")) == ["100.0%", "100.0%"]
  }
}

test "dragging to the end and back restores the others, and a whole drag is one undo" {
  tab = open_tab("/")
  for percent in ["50", "100", "30"] { slide(tab, "Drag force", percent) }
  expect shares(tab) == first_shares and tab.is_disabled("Undo")
  for percent in ["40", "50"] { slide(tab, "Drag force", percent) }
  slide(tab, "Span", "20")
  tab.click("Undo")
  expect shares(tab)[0] == "50.0"
  tab.click("Undo")
  expect shares(tab) == first_shares and tab.is_disabled("Undo")
}

test "a locked share stays put, and a slider stops at what's left" {
  tab = open_tab("/")
  tab.click("Lock Dynamic pressure")
  expect tab.is_disabled("Share for Dynamic pressure")
  slide(tab, "Drag force", "100")
  expect shares(tab) == ["65.0", "30.0", "0.0", "0.0", "0.0", "0.0", "5.0"]
  expect tab.value("Share for Drag force") == "65"
  expect headline(tab) == "4 shares are too tight to meet"
  expect tab.count(css(".choice strong", text: "None is good enough")) == 4
}

test "a share can be typed, and nonsense leaves it alone" {
  tab = open_tab("/")
  enter(tab, "Percent for Span", "lots")
  expect shares(tab) == first_shares
  enter(tab, "Percent for Span", "12.34")
  expect shares(tab)[5] == "12.3" and tab.value("Percent for Span") == "12.3"
  enter(tab, "Percent for Span", "-4")
  expect shares(tab)[5] == "0.0"
}

test "unmarking a common source loosens both of its limits, and lowers the error" {
  tab = open_tab("/")
  tab.type("Source of error for Span", "independent")
  expect limits(tab)[4..] == ["±2.58 mm", "±3.77 mm"]
  expect used(tab)[4..6] == ["10.2", "2.3"]
  expect tab.has_text(css(".verdict p"), "to ±1.26%")
}

test "a share that nothing meets is marked, and counts as used in full" {
  tab = open_tab("/")
  expect tab.count(css("li.unmet")) == 0
  slide(tab, "Drag force", "1")
  expect tab.texts(css("li.unmet b")) == ["1.0"]
}

test "a drag that ends where it began leaves nothing to redo" {
  tab = open_tab("/")
  for percent in ["50", "100", "30"] { slide(tab, "Drag force", percent) }
  expect tab.is_disabled("Redo")
}

test "an undone change can be redone after such a drag, but not after a real one" {
  tab = open_tab("/")
  enter(tab, "Span in mm", "900")
  tab.click("Undo")
  slide(tab, "Drag force", "50")
  expect tab.is_disabled("Redo")
  slide(tab, "Drag force", "30")
  expect tab.is_enabled("Redo")
  slide(tab, "Drag force", "50")
  for step in ["Undo", "Redo"] { tab.click(step) }
  expect shares(tab)[0] == "50.0" and tab.value("Span in mm") == "800" and tab.is_disabled("Redo")
}

type Act = slide | slide_and_return | lock | undo | redo

test "Redo brings back only what Undo took away, and Undo leads back to the start" {
  set_time_limit(120s)
  tab = open_tab("/")
  var rng = random.new(each(1, 2)), undone = List<List<Text>>()
  for _ in 0..40 {
    match Act.all[rng.below(Act.all.size)] {
      :slide => slide(tab, ["Drag force", "Span"][rng.below(2)], "{rng.below(60)}")
      :slide_and_return => for percent in ["70", shares(tab)[4]] { slide(tab, "Chord", percent) }
      :lock => tab.click("Lock Air pressure")
      :undo => if tab.is_enabled("Undo") {
        undone.push(shares(tab))
        tab.click("Undo")
      }
      :redo => if tab.is_enabled("Redo") {
        tab.click("Redo")
        expect undone.pop() == shares(tab)
      }
    }
  }

  while tab.is_enabled("Undo") { tab.click("Undo") }
  expect shares(tab) == first_shares
}
