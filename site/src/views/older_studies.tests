// Studies that another version of the page has saved.
import test_tabs { css, open_tab, role }
import ../helpers {
  entered_speeds, headline, open_study, pick_from_menu, pins, store_text, with_perfect_hobby_cell,
}

with test_tabs

// The example, as the page saved it before it had test speeds.
const older_study: [u8] = embed "older_study.json"

test "an older file or saved study opens with no test speeds or pins, and its kits are as they were" {
  tab = open_tab("/")
  text = older_study.utf8_lossy()
  if each(true, false) { open_study(tab, text) } else { store_text(tab, text) }
  tab.reload()
  tab.click("Wind speeds")
  expect entered_speeds(tab) == ("", "")
    and pins(tab).all(it => it == "")
    and tab.count(role(:alert)) == 0
  expect tab.texts(css(".kits .summary"))[1..]
    == ["Good from 29.2 to 40.8 m/s", "Good from 16.2 to 60.0 m/s", "Good from 11.9 to 43.6 m/s"]
  expect tab.count(css("button", text: "Load shares")) == 3
  pick_from_menu(tab, "Restore the example")
  expect tab.has_text(css("dialog"), "would be lost, but it would gain test speeds")
}

test "a study that the browser has saved with a perfect instrument still opens" {
  tab = open_tab("/")
  store_text(tab, with_perfect_hobby_cell(is_left_out: each(false, true)))
  tab.reload()
  expect headline(tab) == "A $565 kit tells the wings apart" and tab.count(role(:alert)) == 0
}

test "a saved study that can't be read isn't passed off as the example" {
  tab = open_tab("/")
  store_text(tab, "\{\"setup\": 1}")
  tab.reload()
  expect tab.has_text(role(:alert), "Your saved study couldn't be read")
}
