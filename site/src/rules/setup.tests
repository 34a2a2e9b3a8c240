import ./example { example_setup }

fn chosen(setup: Setup, measurement: Measurement, allowance: Int) -> Text {
  setup.cheapest(measurement, allowance)?.name else "nothing"
}

test "a tighter allowance takes a dearer instrument, until there's none" {
  setup = example_setup()

  // The hobby cell is off by 0.017 N in 1.475 N, which is 11,525.4 ppm.
  expect chosen(setup, :drag, 11_526) == "Hobby load cell"
  expect chosen(setup, :drag, 11_525) == "Bending beam cell"
  expect chosen(setup, :drag, 3000) == "Precision load cell"
  expect chosen(setup, :drag, 2000) == "nothing"
}

test "a free and accurate instrument is chosen only while both wings are in its range" {
  var setup = example_setup()
  (setup.readings.drag_a, setup.readings.drag_b) = (0.95, 1.0)
  expect chosen(setup, :drag, 20_000) == "Microbalance"
  setup.readings.drag_b = 1.001
  expect chosen(setup, :drag, 20_000) == "Hobby load cell"
}

test "an instrument isn't chosen for a reading below its range" {
  var setup = example_setup()
  setup.readings.air_pressure = 84.0
  expect chosen(setup, :air_pressure, 20_000) == "Digital barometer"
}

test "an instrument that isn't available is passed over" {
  var setup = example_setup()
  setup.instruments[0].is_available = false
  expect chosen(setup, :drag, 20_000) == "Bending beam cell"
}

test "of two that cost the same, the more accurate is chosen" {
  var setup = example_setup()
  setup.instruments[2].cost = 45
  expect chosen(setup, :drag, 20_000) == "Sting balance"
}
