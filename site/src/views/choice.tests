import test_tabs { BrowserTab, css, open_tab }
import ../helpers { choices, enter, headline, limits, shares, slide, store_study }
import ../rules/instrument { Instrument }
import ../rules/measurement { Measurement }
import ../rules/plan { Plan }
import ../rules/study { Study, example_study }

with test_tabs

fn standings(tab: BrowserTab) -> List<Text> { tab.texts(css(".options li > :last-child")) }

test "the list says why each instrument was or wasn't chosen, cheapest first" {
  tab = open_tab("/")
  tab.click(css(".part-0 .choice"))
  expect tab.texts(css(".options b")) == [
    "Microbalance",
    "Hobby load cell",
    "Bending beam cell",
    "Sting balance",
    "Precision load cell",
  ]
  expect standings(tab) == ["Out of range", "Give it 47.9%", "Chosen", "Good enough", "Good enough"]
  expect tab.texts(css(".options small"))[..2]
    == ["0 to 1 N · Borrow free", "±0.0170 N · Buy for $45"]
}

test "the share that's offered is the least that gets the instrument" {
  tab = open_tab("/")
  tab.click(css(".part-0 .choice"))
  tab.click("Give it 47.9%")
  expect shares(tab)[0] == "47.9" and choices(tab)[0] == "Hobby load cell"
  slide(tab, "Drag force", "47.8")
  expect choices(tab)[0] == "Bending beam cell"
}

test "no share is offered that the locks wouldn't allow" {
  tab = open_tab("/")
  tab.click(css(".part-1 .choice"))
  expect standings(tab)[..2] == ["Too coarse", "Give it 44.9%"]
  tab.press("escape")
  tab.click("Lock Dynamic pressure")
  tab.click(css(".part-1 .choice"))
  expect standings(tab)[..2] == ["Too coarse", "Too coarse"]
}

test "a reading that's outside every range gets no instrument" {
  tab = open_tab("/")
  enter(tab, "Span in mm", "3001")
  expect choices(tab)[5] == "None is in range"
  expect tab.has_text(css(".verdict p"), "Nothing on offer can read span.")
  tab.click(css(".part-5 .choice"))
  expect standings(tab) == List.filled(4, Text("Out of range"))
}

test "one instrument on two readings that aren't linked gets a warning" {
  tab = open_tab("/")
  expect tab.count(css(".shared-warning")) == 0
  tab.type("Source of error for Span", "independent")
  expect tab.texts(css(".shared-warning")) == [
    "Tape measure reads both chord and span, so their errors probably have a common source. Mark them with the same one.",
  ]
}

test "instruments that are switched off aren't said to be out of range" {
  tab = open_tab("/")
  enter(tab, "Span in mm", "2500")
  tab.click("Instruments")
  tab.click("Tape measure is available")
  tab.click("Budget")
  expect choices(tab)[5] == "None in range is available"
}

// The ± amounts in what a selector finds, without their units.
fn amounts(tab: BrowserTab, selector: Str) -> List<Text> {
  tab.texts(css(selector)).filter_map(text => (try text.cut_text("±").1).cut(' ').0)
}

test "a limit that an instrument just misses is shown with more figures, and so is its row" {
  tab = open_tab("/")
  slide(tab, "Drag force", "37.8")
  expect limits(tab)[4..] == ["±1.998 mm", "±1.99 mm"]
  expect tab.texts(css(".part-4 .choice small")) == ["±0.8000 mm · Buy for $60"]
  expect tab.texts(css(".limit small"))[4..] == ["down from ±2.125", "down from ±2.13"]
  tab.click(css(".part-4 .choice"))
  expect amounts(tab, ".options small") == ["2.000", "0.8000", "0.08000", "0.05000"]
  tab.press("escape")
  tab.click(css(".part-5 .choice"))
  expect amounts(tab, ".options small") == ["2.00", "0.800", "0.0500"]
  expect headline(tab) == "A $960 kit tells the wings apart"
}

fn significant_figures(amount: Str) -> Int {
  digits = amount.replace(".", "")
  digits.size - digits.bytes.skip(0, ascii_set("0"))
}

test "in any row, a near miss gets the fewest figures that show it, up to six" {
  set_time_limit(120s)
  tab = open_tab("/")
  at = each(0..6)
  measurement = Measurement.all[at]
  example = example_study()
  line = Plan(example.setup, example.split).lines[at]
  limit = example.setup.tolerance(measurement, line.allowance)
  first_decimals = if measurement == :drag { 4 } else { 2 }
  for excess in [1e-2, 1e-3, 1e-4, 1e-5, 1e-8] {
    missed = limit * (1.0 + excess)
    near = Instrument {
      id: 99,
      name: "Near miss",
      kind: measurement.kind,
      low: 0.0,
      high: if measurement == :chord { 400.0 } else { 1000.0 },
      fixed_error: missed,
      cost: 9999,
    }

    var changed = copy example
    changed.setup.instruments.push(near)
    store_study(tab, changed)
    extra = [0, 1, 2].first_where(
      it => missed.to_fixed(first_decimals + it) != limit.to_fixed(first_decimals + it)
    ) else 3
    tab.click(css(".part-{at} .choice"))
    row = amounts(tab, ".part-{at} .limit strong, .part-{at} .choice small, .options small")
    expect row.first() == limit.to_fixed(first_decimals + extra)
    expect row.last() == missed.to_fixed(first_decimals + extra)
    expect row.all(it => significant_figures(it) == 3 + extra)
    for other, amount in amounts(tab, ".limit strong") {
      expect other == at or significant_figures(amount) == 3
    }

    tab.press("escape")
  }
}

test "a row keeps three figures if the near miss is switched off or out of range, or fits" {
  tab = open_tab("/")
  var changed = example_study()
  changed.split = changed.split.moved(0, 378)
  edit tape = changed.setup.instruments[14]
  match each(0..3) {
    0 => tape.is_available = false
    1 => tape.low = 500.0
    else => tape.fixed_error = 1.997
  }

  store_study(tab, changed)
  expect limits(tab)[4] == "±2.00 mm"
}

test "six figures don't run into the instrument beside them" {
  tab = open_tab("/")
  tab.resize(each(360, 1280), 800)
  var changed = example_study()
  changed.setup.instruments[0].percent_of_scale = 0.0673195
  changed.split = changed.split.moved(0, 400)
  store_study(tab, changed)
  slide(tab, "Drag force", "30")
  expect limits(tab)[0] == "±0.0134638 N"
  note = css(".part-0 .limit small")
  expect not tab.overflows_horizontally(note)
  expect tab.bounding_box(note).x + tab.bounding_box(note).width
    < tab.bounding_box(css(".part-0 .choice small")).x
}

// The example, with a cell that's both dearer and coarser than the Hobby load cell.
fn with_budget_cell() -> Study {
  var study = example_study()
  study.setup.instruments.push(Instrument {
    id: 99,
    name: "Budget cell",
    kind: :force,
    low: 0.0,
    high: 10.0,
    fixed_error: 0.02,
    cost: 100,
  })

  study
}

test "an instrument that another would beat has no button, and names the winner" {
  tab = open_tab("/")
  store_study(tab, with_budget_cell())
  tab.click(css(".part-0 .choice"))
  expect standings(tab)[1..3] == ["Give it 47.9%", "Hobby load cell would win"]
  expect tab.count(css(".options button")) == 1
  tab.click("Give it 47.9%")
  expect headline(tab) == "A $625 kit tells the wings apart"
  for step in ["Undo", "Instruments", "Hobby load cell is available", "Budget"] { tab.click(step) }
  tab.click(css(".part-0 .choice"))
  tab.click("Give it 66.2%")
  expect choices(tab)[0] == "Budget cell"
}

test "a share isn't given if, unknown to this tab, another has made it choose something else" {
  tab = open_tab("/")
  var own = with_budget_cell()
  own.setup.instruments[0].is_available = false
  store_study(tab, own)
  tab.click(css(".part-0 .choice"))
  store_study(tab, with_budget_cell(), is_heard: false)
  tab.click("Give it 66.2%")
  expect shares(tab)[0] == "30.0" and tab.is_disabled("Undo")
  expect tab.has_text(css(".toast"), "Another tab has changed the study")
  expect standings(tab)[2] == "Hobby load cell would win"
}

test "an instrument that's switched off says so, and has no button" {
  tab = open_tab("/")
  enter(tab, "Percent for Drag force", "1")
  for step in ["Undo", "Instruments", "Hobby load cell is available", "Budget"] { tab.click(step) }
  tab.click(css(".part-0 .choice"))
  expect tab.texts(css(".options b"))[1] == "Hobby load cell"
  expect standings(tab)[1] == "Not available" and tab.count(css(".options button")) == 0
}
