import random
import test_tabs { BrowserTab, css, open_tab }
import ../helpers { enter, find_cheapest_split, headline, store_study }
import ../rules/combining { Source }
import ../rules/instrument { Instrument }
import ../rules/measurement { Measurement }
import ../rules/setup { Setup }
import ../rules/speeds { Lineup, trial }
import ../rules/study { example_study }

with test_tabs

const no_kit = "No kit can tell these wings apart"

fn says_no_kit(tab: BrowserTab, best: Str, allowed: Str) -> Bool {
  headline(tab) == no_kit
    and tab.texts(css(".verdict p")) == [
      "At 30.0 m/s, the best available instruments give ±{best}%, and only ±{allowed}% is allowed. Add a better instrument, or see under Wind speeds whether running faster is enough.",
    ]
}

test "nobody is sent to the sliders unless the best instruments would fit" {
  tab = open_tab("/")
  enter(tab, "Wing A in N", "1.485")
  expect says_no_kit(tab, "0.362", "0.338")
  enter(tab, "Wing A in N", "1.488")
  expect headline(tab) == "2 shares are too tight to meet"
  find_cheapest_split(tab)
  expect headline(tab) == "A $2,940 kit tells the wings apart"
}

test "an instrument that's switched off isn't among the best" {
  tab = open_tab("/")
  enter(tab, "Wing A in N", "1.49")
  expect headline(tab) == "A $3,635 kit tells the wings apart"
  tab.click("Instruments")
  tab.click("Precision load cell is available")
  expect says_no_kit(tab, "0.584", "0.506")
}

test "the best instruments may use the reserve" {
  tab = open_tab("/")
  enter(tab, "Wing A in N", "1.4857")
  expect says_no_kit(tab, "0.362", "0.361")
  enter(tab, "Wing A in N", "1.4858")
  expect headline(tab) == "2 shares are too tight to meet"
  expect tab.has_text(css(".verdict p"), "±0.365%")
}

test "the two figures are told apart near a tie" {
  tab = open_tab("/")
  enter(tab, "Wing A in N", "1.48571")
  expect says_no_kit(tab, "0.3619", "0.3617")
}

test "the sentence names the speed of the readings, whatever that is" {
  tab = open_tab("/")
  enter(tab, "Wing A in N", "1.485")
  enter(tab, "Dynamic pressure in Pa", "375")
  expect headline(tab) == no_kit and tab.has_text(css(".verdict p"), "At 25.0 m/s, the best")
}

test "equal drags, a reading with no instrument and no instruments come first" {
  tab = open_tab("/")
  enter(tab, "Wing A in N", "1.475")
  expect headline(tab) == "These wings have the same drag"
  enter(tab, "Wing A in N", "1.485")
  enter(tab, "Span in mm", "3001")
  expect headline(tab) == "A reading has no instrument"
  for step in ["More", "Clear the instruments and kits", "Clear"] { tab.click(step) }
  expect headline(tab) == "There are no instruments yet"
}

// Tries every kit that begins with `taken`, as Wind speeds would judge it at the readings' speed.
fn is_any_kit_good(setup: Setup, taken: [Instrument]) -> Bool {
  next = Measurement.all.get(taken.size) else {
    kit = Lineup.of(copy taken) else panic("a kit has six instruments")
    return trial(setup, kit, setup.readings.speed()).fitness == :good
  }

  setup.instruments.any(
    it => it.kind == next.kind and it.is_available and is_any_kit_good(setup, taken + [it])
  )
}

test "the headline says that no kit can just when trying every kit finds none" {
  set_time_limit(120s)
  tab = open_tab("/")
  var rng = random.new(1), headlines = List<Text>()
  for _ in 0..40 {
    var drawn = example_study()
    drawn.setup.readings.drag_a = 1.48 + rng.float() * 0.025
    drawn.setup.sources = List.filled_by(6, _ => Source.all[rng.below(4)])
    drawn.split = drawn.split.moved(rng.below(6), rng.below(500))
    drawn.setup.instruments[rng.below(18)].is_available = false
    store_study(tab, drawn)
    expect (headline(tab) == no_kit) == not is_any_kit_good(drawn.setup, [])
    headlines.push(headline(tab))
  }

  expect headlines.has(no_kit) and headlines.any(it => it.ends_with("too tight to meet"))
}

test "one share that's too tight is named" {
  tab = open_tab("/")
  enter(tab, "Percent for Drag force", "1")
  expect headline(tab) == "1 share is too tight to meet"
  expect tab.texts(css(".verdict p"))
    == ["Give drag force more of the ±1.67% that's allowed, or add a better instrument."]
}
