import test_tabs { css, open_tab, wait }
import ../helpers { choices, enter, headline, shares }

with test_tabs

test "the cheapest split is found once, and can be undone" {
  tab = open_tab("/")
  tab.click("Find the cheapest split")
  expect headline(tab) == "A $565 kit tells the wings apart"
  expect choices(tab)[..2] == ["Hobby load cell", "Pressure transducer"]
  expect tab.texts(css(".trade-off"))[0] == "This is the cheapest split. The kit costs $335 less."
  tab.click("Find the cheapest split")
  expect tab.has_text(css(".toast"), "No split is cheaper")
  tab.click("Undo")
  expect headline(tab) == "A $900 kit tells the wings apart"
}

const searching = "Searching for the cheapest split…"

test "the page says that it's searching, in any section, and cancelling changes nothing" {
  tab = open_tab("/")
  enter(tab, "Span in mm", "900")
  tab.click("Undo")
  tab.click("Find the cheapest split")
  tab.click(each("Budget", "Wind speeds", "Instruments"))
  expect tab.is_visible(searching)
  tab.click(each("Cancel", "Dismiss"))
  wait(1s)
  expect not tab.is_visible(searching) and headline(tab) == "A $900 kit tells the wings apart"
  expect tab.is_disabled("Undo") and tab.is_enabled("Redo")
}

test "the search says so when nothing would do" {
  tab = open_tab("/")
  enter(tab, "Wing A in N", "1.48")
  tab.click("Find the cheapest split")
  expect tab.has_text(css(".toast"), "No split has a whole kit.")
  expect shares(tab)[0] == "30.0"
}

test "evening out leaves the reserve and the locked shares" {
  tab = open_tab("/")
  tab.click("Lock Drag force")
  tab.click("Even out")
  expect shares(tab) == ["30.0", "13.0", "13.0", "13.0", "13.0", "13.0", "5.0"]
  expect tab.is_disabled("Even out")
}

test "the search advises freeing a share or the reserve only if the best instruments would fit" {
  tab = open_tab("/")
  (drag, could_fit) = each(("1.4857", false), ("1.4858", true))
  enter(tab, "Wing A in N", drag)
  tab.click("Find the cheapest split")
  expect tab.has_text(css(".toast"), "Free a locked share or some reserve") == could_fit
  expect tab.has_text(css(".toast"), "Even the best instruments are too coarse.") != could_fit
}
