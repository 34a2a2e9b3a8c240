import ./example { example_setup }

const filled = DataSheet { name: " Cell ", high: "5", fixed_error: "1e-3", cost: "19.5" }

test "a sheet reads back as the instrument that it came from" {
  for offered in example_setup().instruments {
    expect DataSheet.of(offered).instrument(offered.id) == offered
  }
}

test "blank parts of the accuracy count as zero" {
  expect filled.instrument(7) == Instrument {
    id: 7,
    name: "Cell",
    kind: :force,
    low: 0.0,
    high: 5.0,
    fixed_error: 0.001,
    cost: 19.5,
  }
}

test "each mistake is named" {
  expect DataSheet { ..filled, name: "  " }.instrument(1) fails Mistake.name
  expect DataSheet { ..filled, high: "" }.instrument(1) fails Mistake.range
  expect DataSheet { ..filled, low: "5" }.instrument(1) fails Mistake.backward_range
  expect DataSheet { ..filled, percent_of_scale: "101" }.instrument(1) fails Mistake.percent
  expect DataSheet { ..filled, fixed_error: "-1" }.instrument(1) fails Mistake.fixed_error
  expect DataSheet { ..filled, fixed_error: "0" }.instrument(1) fails Mistake.no_accuracy
  expect DataSheet { ..filled, cost: each("", "-1", "1.005") }.instrument(1) fails Mistake.cost
}

test "a missing accuracy is named before a missing cost" {
  expect DataSheet { ..filled, fixed_error: "", cost: "" }.instrument(1) fails Mistake.no_accuracy
}
