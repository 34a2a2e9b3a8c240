import test_tabs { BrowserTab, css, open_tab }
import ../helpers { enter, limits, slide }

with test_tabs

fn said(tab: BrowserTab) -> List<Text> { tab.texts(css(".trade-off")) }

test "a whole drag is compared with where it began" {
  tab = open_tab("/")
  for percent in ["50", "62.5"] { slide(tab, "Drag force", percent) }
  expect said(tab) == [
    "Taking drag force from 30.0% to 62.5% tightens the rest. The kit costs $425 more.",
    "In: Hobby load cell ($45), Betz micromanometer ($1,100), Digital barometer ($85), Type K thermocouple ($35), Steel rule ($60). Out: Bending beam cell ($380), Pressure transducer ($520), Airport weather report ($0), Wall thermometer ($0), Tape measure ($0).",
  ]
  expect tab.texts(css(".limit small"))[..2] == ["up from ±0.0135", "down from ±5.48"]
}

test "it says when a move saves money, changes nothing or leaves no kit" {
  tab = open_tab("/")
  slide(tab, "Drag force", "50")
  expect said(tab)[0].ends_with("The kit costs $240 less.")
  slide(tab, "Drag force", "25")
  expect said(tab) == [
    "Taking drag force from 30.0% to 25.0% loosens the rest. The kit costs the same.",
    "The instruments are the same.",
  ]
  slide(tab, "Drag force", "1")
  expect said(tab)[0].ends_with("Nothing is good enough for drag force.")
  slide(tab, "Span", "8")
  expect said(tab)[0].ends_with("Nothing is good enough for drag force.")
}

test "the comparison goes once it no longer applies" {
  tab = open_tab("/")
  slide(tab, "Drag force", "50")
  expect tab.count(css(".limit small")) == 6
  match each(0..3) {
    0 => slide(tab, "Drag force", "30")
    1 => enter(tab, "Span in mm", "900")
    else => tab.click("Undo")
  }

  expect said(tab)[0].starts_with("Drag a slider") and tab.count(css(".limit small")) == 0
}

test "a move that completes the kit gives its whole price" {
  tab = open_tab("/")
  slide(tab, "Drag force", "1")
  tab.reload()
  slide(tab, "Drag force", "30")
  expect said(tab)[0].ends_with("There's now a whole kit, for $900.")
}

test "it names a locked measurement whose limit goes the other way as its partner's share moves" {
  tab = open_tab("/")
  tab.click("Lock Chord")
  slide(tab, "Drag force", "78")
  expect said(tab)[0].starts_with("Taking drag force from 30.0% to 78.0% tightens all but chord.")

  // With span's share gone, chord has the limit of an independent 17%.
  expect limits(tab)[4] == "±2.58 mm" and tab.texts(css(".limit small"))[4] == "up from ±2.12"
  slide(tab, "Drag force", "20")
  expect said(tab)[0].starts_with("Taking drag force from 30.0% to 20.0% loosens all but chord.")
}

test "a measurement's own partner is no exception" {
  tab = open_tab("/")
  tab.click("Lock Chord")
  slide(tab, "Span", "20")
  expect said(tab)[0].starts_with("Taking span from 8.0% to 20.0% tightens the rest.")
  expect limits(tab)[4] == "±1.75 mm"
}

fn is_hint_below(tab: BrowserTab, selector: Str) -> Bool {
  above = tab.bounding_box(css(selector))
  tab.bounding_box(css(".gist")).y >= above.y + above.height
}

test "the hint doesn't cover the reserve when the page opens" {
  tab = open_tab("/")
  tab.resize(1280, 800)
  expect is_hint_below(tab, ".lines > .part-6")
}

test "in any window the hint covers nothing until a share moves, and then stays in sight" {
  set_time_limit(120s)
  tab = open_tab("/")
  (width, height) = each((360, 740), (820, 600), (1024, 768), (1440, 600))
  tab.resize(width, height)
  expect is_hint_below(tab, ".lines")
  slide(tab, "Drag force", "50")
  hint = tab.bounding_box(css(".gist"))
  expect hint.y + hint.height <= F64(height)
}
