import ./example { example_setup, example_split }
import ./helpers { first_lineup }
import ./plan { Plan }

fn outline(setup: Setup, lineup: Lineup) -> List<(F64, F64, Fitness)> {
  Sweep(setup, lineup)
    .stretches()
    .map(it => (it.first.meters_per_second(), it.last.meters_per_second(), it.fitness))
}

test "a kit is too coarse in a light wind, and runs out of range in a strong one" {
  // The transducer ends at 1000 Pa, which is 40.82 m/s.
  expect outline(example_setup(), first_lineup()) == [
    (0.1, 25.0, :too_coarse),
    (25.1, 40.8, :good),
    (40.9, 60.0, :out_of_range(:dynamic_pressure)),
  ]
}

test "a range that doesn't start at zero rules out the low speeds" {
  var lineup = first_lineup()
  lineup[1].low = 600.0
  expect outline(example_setup(), lineup)[..2]
    == [(0.1, 31.6, :out_of_range(:dynamic_pressure)), (31.7, 40.8, :good)]
}

test "at the readings' own speed, a kit has its plan's error" {
  setup = example_setup()
  tried = trial(setup, first_lineup(), setup.readings.speed())
  expect tried.fitness == :good and tried.error() == Plan(setup, example_split()).error
}

test "a common source raises the lowest good speed" {
  var setup = example_setup()
  setup.sources = [:b, :b, :independent, :independent, :a, :a]
  expect outline(setup, first_lineup())[1] == (30.5, 40.8, :good)
}

test "a sweep ends at the top speed" {
  var setup = example_setup()
  setup.readings.top_speed = each(1.0, 32.3, 340.0)
  expect Sweep(setup, first_lineup()).fastest().meters_per_second() == setup.readings.top_speed
}
