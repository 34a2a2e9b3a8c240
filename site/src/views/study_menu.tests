import test_tabs { css, open_tab }
import ../helpers { downloaded, headline, open_study, pick_from_menu, shares, slide }

with test_tabs

test "a downloaded study opens in another browser" {
  tab = open_tab("/")
  slide(tab, "Drag force", "62.5")
  other = open_tab("/", browser: "colleague")
  open_study(other, downloaded(tab))
  expect headline(other) == "A $1,325 kit tells the wings apart" and shares(other) == shares(tab)
  other.click("Undo")
  expect headline(other) == "A $900 kit tells the wings apart"
}

test "with no instruments, every section says what to do" {
  tab = open_tab("/")
  pick_from_menu(tab, "Clear the instruments and kits")
  expect headline(tab) == "There are no instruments yet"
  tab.click(css(".part-0 .choice"))
  expect tab.is_visible("There's no instrument for force yet. Add one under Instruments.")
  tab.press("escape")
  tab.click("Wind speeds")
  expect tab.has_text(css(".empty"), "No kits are saved.")
  tab.click("Instruments")
  expect tab.has_text(css(".catalog"), "Add those that you could buy or borrow.")
  pick_from_menu(tab, "Restore the example")
  tab.click("Restore")
  expect headline(tab) == "A $900 kit tells the wings apart"
}
