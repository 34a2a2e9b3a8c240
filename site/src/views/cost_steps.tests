import test_tabs { css, open_tab }
import ../helpers { headline, slide }

with test_tabs

test "the steps behind a slider stand where the slider gives their prices" {
  tab = open_tab("/")
  track = tab.bounding_box(css(".lines .part-0 .steps"))
  prices = tab.texts(css(".lines .part-0 .steps b"))
  boxes = tab.bounding_boxes(css(".lines .part-0 .steps b"))
  expect prices.has("$900")
  for i, box in boxes {
    middle = (box.x + box.width / 2.0 - track.x) / track.width * 100.0
    slide(tab, "Drag force", middle.to_fixed(1))
    expect headline(tab) == "A {prices[i]} kit tells the wings apart"
  }
}

test "the steps that would save money are marked, and are drawn lower in proportion" {
  tab = open_tab("/")
  track = tab.bounding_box(css(".lines .part-0 .steps"))
  saving = tab.bounding_boxes(css(".lines .part-0 .saving i"))

  // The hobby cell needs 47.9%, and the kit costs $625, $660 and $745 from there on.
  expect saving.size == 3
  expect ((saving[0].x - track.x) / track.width).is_near(0.479, 0.002)
  expect (saving[1].height / saving[2].height).is_near(660.0 / 745.0, 0.02)
}

test "a locked slider has no steps" {
  tab = open_tab("/")
  tab.click("Lock Drag force")
  expect tab.count(css(".part-0 .steps span")) == 0
}

test "a slider's own steps don't change under it" {
  tab = open_tab("/")
  prices = tab.texts(css(".lines .part-0 .steps b"))
  slide(tab, "Drag force", "95")
  expect tab.texts(css(".lines .part-0 .steps b")) == prices
}
