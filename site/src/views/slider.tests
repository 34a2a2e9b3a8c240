import random
import test_tabs { BrowserTab, css, open_blank_tab }
import ../helpers { enter, headline, kit_answer, shares, slide }
import ../rules/split { part_count, part_label }

with test_tabs

const drag_force = "Share for Drag force"
const dot = "Wind speed to look at"

fn open_phone() -> BrowserTab {
  tab = open_blank_tab()
  tab.add_touch_screen()
  tab.resize(390, 800)
  tab.visit("/")
  tab
}

// Puts a finger on a slider, some fraction of the way along, and returns that point's x.
fn touch(tab: BrowserTab, slider: Str, along: F64) -> F64 {
  x = tab.bounding_box(slider).width * along
  tab.finger_down(slider, x, 20.0)
  x
}

fn page_top(tab: BrowserTab) -> F64 { tab.bounding_box(css("h1")).y }

fn swipe_up(tab: BrowserTab, slider: Str, along: F64) {
  x = touch(tab, slider, along)
  before = page_top(tab)
  tab.finger_move(slider, x, -100.0)
  tab.finger_up()
  expect page_top(tab) < before
}

fn dot_speed(tab: BrowserTab) -> Text { tab.texts(css(".kits .probed"))[0].cut(':').0 }

test "a swipe that starts on a slider, or on its thumb, scrolls and leaves the budget alone" {
  set_time_limit(120s)
  tab = open_phone()
  enter(tab, "Percent for Drag force", "47.9")
  swipe_up(tab, drag_force, each(0.8, 0.48))
  typed: List<Text> = ["47.9", "21.7", "2.9", "4.4", "12.3", "5.8", "5.0"]
  expect shares(tab) == typed and tab.value(drag_force) == "47.9"
  tab.click("Undo")
  expect shares(tab)[0] == "30.0"
  tab.click("Redo")
  expect shares(tab) == typed
  tab.reload()
  expect shares(tab) == typed and headline(tab) == "A $625 kit tells the wings apart"
}

test "a swipe over the chart scrolls and leaves the dot alone" {
  tab = open_phone()
  tab.click("Wind speeds")
  swipe_up(tab, dot, 0.8)
  expect dot_speed(tab) == "At 30.0 m/s" and tab.value(dot) == "30"
}

test "a sideways drag moves a share as the finger goes, and a tap sets it" {
  tab = open_phone()
  width = tab.bounding_box(drag_force).width
  _ = touch(tab, drag_force, 0.31)
  for (along, share) in [(0.5, "50.0"), (0.8, "82.0")] {
    tab.finger_move(drag_force, width * along, 20.0)
    expect shares(tab)[0] == share
  }

  tab.finger_up()
  tab.tap(drag_force)
  expect shares(tab)[0] == "50.0"
  tab.click("Undo")
  expect shares(tab)[0] == "30.0" and tab.is_disabled("Undo")
}

// What's saved, what can be undone and redone, and all that the page says.
fn everything(tab: BrowserTab) -> (Text?, Bool, Bool, Text) {
  (tab.stored(:local, "study"), tab.is_enabled("Undo"), tab.is_enabled("Redo"), tab.screen())
}

test "no touch that scrolls changes anything, even for a moment, on any of the page's sliders" {
  set_time_limit(120s)
  tab = open_phone()
  tab.click("Lock Reserve")
  for part in ["Span", "Chord"] { slide(tab, part, "12") }
  tab.click("Undo")
  (section, sliders): (Str, List<Text>) = each(
    ("Budget", List.filled_by(part_count, part => "Share for {part_label(part)}")),
    ("Wind speeds", [dot]),
    ("Instruments", []),
  )
  tab.click(section)
  _ = kit_answer(tab)
  expect tab.count(css("[type=range]")) == sliders.size
  before = everything(tab)
  var rng = random.new(1)
  for slider in sliders {
    for _ in 0..2 {
      value = tab.value(slider)
      x = touch(tab, slider, 0.2 + 0.6 * rng.float())

      // A finger rolls a little as it lands, and then goes at a slant toward the screen's middle.
      tab.finger_move(slider, x + 16.0 * (rng.float() - 0.5), 20.0)
      expect everything(tab) == before
      y = if tab.bounding_box(slider).y > 400.0 { -80.0 } else { 120.0 }
      tab.finger_move(slider, x + 70.0 * (rng.float() - 0.5), y)
      tab.finger_up()
      expect everything(tab) == before and tab.value(slider) == value
    }
  }
}
