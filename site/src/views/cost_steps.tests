import test_tabs { BrowserTab, css, open_tab }
import ../helpers { headline, slide, store_study }
import ../rules/study { example_study }

with test_tabs

test "the steps behind a slider stand where the slider gives their prices" {
  tab = open_tab("/")
  track = tab.bounding_box(css(".lines .part-0 .steps"))
  prices = tab.texts(css(".lines .part-0 .steps b"))
  boxes = tab.bounding_boxes(css(".lines .part-0 .steps b"))
  expect prices.has("$900")
  for i, box in boxes {
    middle = (box.x + box.width / 2.0 - track.x) / track.width * 100.0
    slide(tab, "Drag force", middle.to_fixed(1))
    expect headline(tab) == "A {prices[i]} kit tells the wings apart"
  }
}

test "the steps that would save money are marked, and are drawn lower in proportion" {
  tab = open_tab("/")
  track = tab.bounding_box(css(".lines .part-0 .steps"))
  saving = tab.bounding_boxes(css(".lines .part-0 .saving i"))

  // The hobby cell needs 47.9%, and the kit costs $625, $660 and $745 from there on.
  expect saving.size == 3
  expect ((saving[0].x - track.x) / track.width).is_near(0.479, 0.002)
  expect (saving[1].height / saving[2].height).is_near(660.0 / 745.0, 0.02)
}

test "a locked slider has no steps" {
  tab = open_tab("/")
  tab.click("Lock Drag force")
  expect tab.count(css(".part-0 .steps span")) == 0
}

test "a slider's own steps don't change under it" {
  tab = open_tab("/")
  prices = tab.texts(css(".lines .part-0 .steps b"))
  slide(tab, "Drag force", "95")
  expect tab.texts(css(".lines .part-0 .steps b")) == prices
}

fn expect_no_overlap(tab: BrowserTab) {
  boxes = tab.bounding_boxes(css(".steps b"))
  for i, one in boxes {
    for other in boxes[..i] {
      expect max(one.x, other.x) >= min(one.x + one.width, other.x + other.width)
        or max(one.y, other.y) >= min(one.y + one.height, other.y + other.height)
    }
  }
}

test "the cheapest solid step shows its price, and so does a cheaper one that's too thin to see" {
  tab = open_tab("/")
  tab.resize(each(1280, 390), 900)
  expect tab.texts(css(".part-0 .price-lead b")) == ["$660"]
  expect tab.texts(css(".part-0 .price-flag b")) == ["$625"]
  expect tab.texts(css(".part-0 .steps b")) == ["$900", "$625", "$660", "$1,325"]
  expect tab.texts(css(".part-1 .price-lead b")) == ["$600"]
  expect tab.count(css(".price-lead b, .price-flag b")) == 3
  (step, price) =
    (tab.bounding_box(css(".part-1 .saving")), tab.bounding_box(css(".part-1 .price-lead b")))
  expect (price.x + price.width / 2.0).is_near(step.x + step.width / 2.0, 0.5)
  expect_no_overlap(tab)
}

test "the prices that always show follow the kit's cost" {
  tab = open_tab("/")
  tab.resize(390, 900)
  slide(tab, "Drag force", "55")
  expect tab.texts(css(".part-0 .steps b")) == ["$900", "$625", "$1,325"]
  slide(tab, "Drag force", "47.9")
  expect tab.texts(css(".part-0 .steps b")) == ["$900", "$1,325"]
}

test "long prices give way to the cheapest and to each other, and the cheapest stays on its track" {
  set_time_limit(120s)
  tab = open_tab("/")
  var dear = example_study()
  for edit it in dear.setup.instruments { it.cost = it.cost * 10_000 + 0.01 }
  dear.split.set_locked(6, false)
  store_study(tab, dear)

  // The cheapest step is then at the very start of the reserve's track.
  slide(tab, "Reserve", "60")
  for screen in [320, 390, 800, 1280, 1600] {
    tab.resize(screen, 900)
    expect tab.texts(css(".part-6 .price-lead b")) == ["$9,000,000.05"]
    track = tab.bounding_box(css(".part-6 .steps"))
    expect tab.bounding_box(css(".part-6 .price-lead b")).x >= track.x - 1.0
    expect_no_overlap(tab)
  }
}
