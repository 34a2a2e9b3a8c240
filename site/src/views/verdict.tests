import test_tabs { BrowserTab, css, open_tab }
import ../helpers { enter, headline }

with test_tabs

const no_kit = "No kit can tell these wings apart"

fn says_no_kit(tab: BrowserTab, best: Str, allowed: Str) -> Bool {
  headline(tab) == no_kit
    and tab.texts(css(".verdict p")) == [
      "The best available instruments give ±{best}%, and only ±{allowed}% is allowed. Add a better instrument.",
    ]
}

test "nobody is sent to the sliders unless the best instruments would fit" {
  tab = open_tab("/")
  enter(tab, "Wing A in N", "1.485")
  expect says_no_kit(tab, "0.362", "0.338")
  enter(tab, "Wing A in N", "1.488")
  expect headline(tab) == "2 shares are too tight to meet"
  tab.click("Find the cheapest split")
  expect headline(tab) == "A $2,940 kit tells the wings apart"
}

test "an instrument that's switched off isn't among the best" {
  tab = open_tab("/")
  enter(tab, "Wing A in N", "1.49")
  expect headline(tab) == "A $3,635 kit tells the wings apart"
  tab.click("Instruments")
  tab.click("Precision load cell is available")
  expect says_no_kit(tab, "0.584", "0.506")
}

test "the best instruments may use the reserve" {
  tab = open_tab("/")
  enter(tab, "Wing A in N", "1.4857")
  expect says_no_kit(tab, "0.362", "0.361")
  enter(tab, "Wing A in N", "1.4858")
  expect headline(tab) == "2 shares are too tight to meet"
  expect tab.has_text(css(".verdict p"), "±0.365%")
}

test "equal drags, a reading with no instrument and no instruments come first" {
  tab = open_tab("/")
  enter(tab, "Wing A in N", "1.475")
  expect headline(tab) == "These wings have the same drag"
  enter(tab, "Wing A in N", "1.485")
  enter(tab, "Span in mm", "3001")
  expect headline(tab) == "A reading has no instrument"
  for step in ["More", "Clear the instruments and kits", "Clear"] { tab.click(step) }
  expect headline(tab) == "There are no instruments yet"
}
