import test_tabs { css, open_tab, wait }
import ../helpers {
  Change, choices, enter, example_with, find_cheapest_split, headline, hint, searching, shares,
  slide, store_study, stored_study,
}
import ../rules/study { example_study }

with test_tabs

test "the cheapest split is found once, and can be undone" {
  tab = open_tab("/")
  find_cheapest_split(tab)
  expect headline(tab) == "A $565 kit tells the wings apart"
  expect choices(tab)[..2] == ["Hobby load cell", "Pressure transducer"]
  expect tab.texts(css(".trade-off"))[0] == "This is the cheapest split. The kit costs $335 less."
  find_cheapest_split(tab)
  expect tab.has_text(css(".toast"), "No split is cheaper")
  tab.click("Undo")
  expect headline(tab) == "A $900 kit tells the wings apart"
}

const stopped = "The budget has changed, so the search was stopped."

test "the page says that it's searching, in any section, and cancelling changes nothing" {
  set_time_limit(120s)
  tab = open_tab("/")
  enter(tab, "Span in mm", "900")
  tab.click("Undo")
  tab.click("Find the cheapest split")
  tab.click(each("Budget", "Wind speeds", "Instruments"))
  expect tab.is_visible(searching)
  tab.click(each("Cancel", "Dismiss"))
  wait(1s)
  expect not tab.is_visible(searching) and headline(tab) == "A $900 kit tells the wings apart"
  expect tab.is_disabled("Undo") and tab.is_enabled("Redo")
}

test "the search says so when nothing would do" {
  tab = open_tab("/")
  enter(tab, "Wing A in N", "1.48")
  find_cheapest_split(tab)
  expect tab.has_text(css(".toast"), "No split has a whole kit.")
  expect shares(tab)[0] == "30.0"
}

test "evening out leaves the reserve and the locked shares" {
  tab = open_tab("/")
  tab.click("Lock Drag force")
  tab.click("Even out")
  expect shares(tab) == ["30.0", "13.0", "13.0", "13.0", "13.0", "13.0", "5.0"]
  expect tab.is_disabled("Even out")
}

test "the search advises freeing a share or the reserve only if the best instruments would fit" {
  tab = open_tab("/")
  (drag, could_fit) = each(("1.4857", false), ("1.4858", true))
  enter(tab, "Wing A in N", drag)
  find_cheapest_split(tab)
  expect tab.has_text(css(".toast"), "Free a locked share or some reserve") == could_fit
  expect tab.has_text(css(".toast"), "Even the best instruments are too coarse.") != could_fit
}

test "an answer is applied just to the budget that it's for, whatever another tab does meanwhile" {
  set_time_limit(120s)
  tab = open_tab("/")
  (change, is_heard) = (Change.all[each(0..Change.all.size)], each(true, false))
  expected = example_with(change)
  tab.click("Find the cheapest split")
  store_study(tab, expected, is_heard: is_heard)
  is_dropped = change is not :slowest | :fastest | :pin | :kit_name | :no_kits
  expect tab.is_visible(searching) == not (is_dropped and is_heard)
  wait(1s)
  expect not tab.is_visible(searching) and tab.is_visible(stopped) == is_dropped
  if not is_dropped {
    expect headline(tab) == "A $565 kit tells the wings apart"
    tab.click("Undo")
  }

  expect stored_study(tab) == expected and tab.is_disabled("Undo")
}

test "a change in this tab ends the search, even if it's undone before the answer would come" {
  set_time_limit(120s)
  tab = open_tab("/")
  tab.click("Find the cheapest split")
  match each(0..5) {
    0 => enter(tab, "Span in mm", "900")
    1 => tab.type("Source of error for Span", "b")
    2 => for step in ["Instruments", "Microbalance is available"] { tab.click(step) }
    3 => slide(tab, "Drag force", "31")
    else => tab.click("Lock Chord")
  }

  expect not tab.is_visible(searching) and tab.is_visible(stopped)
  tab.click("Undo")
  wait(1s)
  expect stored_study(tab) == example_study() and tab.is_disabled("Undo")
}

test "an answer that comes while the page asks about replacing the study isn't blamed on a tab" {
  tab = open_tab("/")
  slide(tab, "Drag force", "31")
  for step in ["Find the cheapest split", "More", "Restore the example"] { tab.click(step) }
  wait(1s)
  expect tab.has_text(css("dialog [role=alert]"), "The search has changed the study since")
  store_study(tab, example_with(:pin))
  expect tab.has_text(css("dialog [role=alert]"), "Another tab has changed the study since")
}

test "evening out the example says what that costs, and gives a kit that's saved already" {
  tab = open_tab("/")
  tab.click("Even out")
  expect shares(tab) == ["15.8", "15.8", "15.9", "15.8", "15.9", "15.8", "5.0"]
  expect hint(tab) == "The unlocked measurements now have even shares. The kit costs $1,160 more."
  expect tab.is_disabled("Budget's kit saved")
}
