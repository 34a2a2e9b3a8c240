const cell = Instrument { id: 1, name: "Cell", kind: :force, low: -20.0, high: 10.0, cost: 150 }

fn between(lowest: F64, highest: F64) -> Reading {
  Reading { lowest, highest, effect_per_unit: 1.0 / lowest }
}

test "a range includes its ends, and has to hold both wings' readings" {
  expect cell.covers(between(-20.0, 10.0))
  expect not cell.covers(between(9.9, 10.1))
  expect not cell.covers(between(-20.1, 1.0))
}

test "the three parts of an accuracy are added" {
  sheet = Instrument { ..cell, percent_of_reading: 1.0, percent_of_scale: 0.1, fixed_error: 0.005 }
  expect sheet.uncertainty(4.0).is_near(0.04 + 0.02 + 0.005, 1e-12)
  expect sheet.uncertainty(-4.0) == sheet.uncertainty(4.0)
  expect sheet.error(between(4.0, 5.0)) == 16_250
}

test "an instrument that's used twice is paid for once" {
  expect total_cost([cell, Instrument { ..cell, id: 2, cost: 0.5 }, cell]) == 150.5
  expect total_cost([]) == 0
}
