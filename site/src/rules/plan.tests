import ./example { example_setup, example_split }

fn names(plan: Plan) -> List<Text> { plan.lines.map(line => line.choice?.name else "nothing") }

test "the example's plan matches a calculation by hand" {
  plan = Plan(example_setup(), example_split())
  expect plan.lines.map(line => line.allowance) == [9128, 9128, 3333, 4082, 5666, 2666]
  expect names(plan) == [
    "Bending beam cell", "Pressure transducer", "Airport weather report", "Wall thermometer",
    "Tape measure", "Tape measure",
  ]
  expect plan.lines.map(line => line.error) == [7780, 6667, 2476, 3476, 5334, 2500]
  expect plan.used == [218, 160, 22, 43, 150, 71, 336]
  expect plan.cost() == 900
  expect plan.error.is_near(0.013585, 1e-6)
}

test "a plan with a share that nothing meets has no cost" {
  plan = Plan(example_setup(), example_split().moved(0, 10))
  expect plan.unmet() == [Measurement.drag]
  expect plan.cost() is none
}

test "two wings with the same drag leave nothing to share" {
  var setup = example_setup()
  setup.readings.drag_b = setup.readings.drag_a
  plan = Plan(setup, example_split())
  expect plan.unmet().size == 6
  expect plan.used == [0, 0, 0, 0, 0, 0, 1000]
}

test "any readings and instruments make a plan" (setup: Setup, part: split.Part, share: u16) {
  expect Plan(setup, example_split().moved(part, share)).used.sum() == 1000
}
