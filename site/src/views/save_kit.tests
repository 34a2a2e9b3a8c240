// Saving a kit, when another tab or the search for the cheapest split gets there first.
import test_tabs { css, open_tab, wait }
import ../helpers {
  enter, find_cheapest_split, found_price, headline, open_speeds, searching, store_study,
  stored_study, test_at,
}
import ../rules/study { example_study }

with test_tabs

test "the budget can't save again the instruments that were saved from the search" {
  tab = open_speeds()
  test_at(tab, "25.7", "40.8")
  expect found_price(tab) == "$900"
  tab.click("Save the cheapest kit")
  tab.click("Save")
  expect tab.is_disabled("Budget's kit saved") and tab.count(css(".kits .kit-unsaved")) == 0
}

test "a kit isn't saved if, unknown to this tab, another has saved it or changed the question" {
  tab = open_speeds()
  test_at(tab, "25.7", "40.8")
  expect found_price(tab) == "$900"
  var theirs = stored_study(tab)
  if each(true, false) {
    _ = theirs.save_kit("Theirs", :budgets)
  } else {
    theirs.remove_instrument(8)
  }

  tab.click("Save the cheapest kit")
  store_study(tab, theirs, is_heard: false)
  tab.click("Save")
  expect tab.has_text(css(".toast"), "nothing was saved") and tab.count(css("dialog")) == 0
  expect stored_study(tab) == theirs
}

test "the budget's kit isn't saved if another tab saves it from the search while it's being named" {
  (tab, other) = (open_speeds(), open_speeds())
  test_at(other, "25.7", "40.8")
  expect found_price(other) == "$900"
  tab.click("Save the budget's kit")
  other.click("Save the cheapest kit")
  for it in [other, tab] { it.click("Save") }
  expect tab.count(css(".kits h3")) == 4 and tab.has_text(css(".toast"), "already")
}

test "a name that's meant for the kit before an answer doesn't go to the one after it" {
  tab = open_tab("/")
  enter(tab, "Wing A in N", "1.488")
  find_cheapest_split(tab)
  enter(tab, "Wing A in N", "1.5")
  for step in ["Find the cheapest split", "Save the budget's kit"] { tab.click(step) }
  expect tab.is_visible("Kit name")
  wait(1s)
  expect not tab.is_visible("Kit name") and tab.has_text(css(".toast"), "nothing was saved")
  tab.click("Save the budget's kit")
  enter(tab, "Kit name", "Cheapest")
  expect stored_study(tab).kits.last()?.name == "Cheapest"
}

test "an answer that comes while the cheapest kit is being named leaves that dialog open" {
  tab = open_speeds()
  expect found_price(tab) == "$1,660"
  for step in ["Budget", "Find the cheapest split", "Wind speeds", "Save the cheapest kit"] {
    tab.click(step)
  }

  expect tab.is_visible(searching)
  wait(1s)
  expect headline(tab) == "A $565 kit tells the wings apart"
  tab.click("Save")
  expect tab.texts(css(".kits h3")).last() == "Kit 4 $1,660"
}

test "a share that another tab moves isn't taken for an answer, and its kit is the one that's saved" {
  tab = open_tab("/")
  tab.click("Lock Dynamic pressure")
  find_cheapest_split(tab)
  tab.click("Save the budget's kit")
  theirs = example_study()
  store_study(tab, theirs, is_heard: each(true, false))
  tab.click("Save")
  expect stored_study(tab).kits[3].split == theirs.split
}

test "the budget's kit isn't saved if, unknown to this tab, another has saved it or broken it up" {
  tab = open_tab("/")
  tab.click("Save the budget's kit")
  var theirs = example_study()
  is_saved = each(true, false)
  if is_saved {
    _ = theirs.save_kit("Theirs", :budgets)
  } else {
    theirs.split = theirs.split.moved(0, 10)
  }

  store_study(tab, theirs, is_heard: false)
  tab.click("Save")
  expect stored_study(tab) == theirs and tab.is_disabled("Undo") and tab.count(css("dialog")) == 0
  expect tab.is_visible("Another tab has saved these instruments already.") == is_saved
}
