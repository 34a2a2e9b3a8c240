import ./example { example_setup }

fn with_wing_a(drag: F64) -> Setup {
  var setup = example_setup()
  setup.readings.drag_a = drag
  setup
}

test "the example's most accurate kit matches a calculation by hand" {
  // The microbalance is more accurate still, but out of range.
  best = most_accurate_kit(example_setup()) else panic("there's no kit")
  expect errors_of(example_setup(), best) == [2534, 2567, 149, 166, 134, 63]
  expect hopeless_error(with_wing_a(1.485)) is some(error) and error.is_near(0.0036193, 1e-7)
}

test "rounding what's allowed doesn't rule out a kit that's within it" {
  // These allow 3619.1 and 3619.7 ppm, on either side of that kit's 3619.3.
  expect hopeless_error(with_wing_a(1.4857151)) is not none
  expect hopeless_error(with_wing_a(1.4857169)) is none
}
