import ./example { example_setup, example_split }
import ./plan { Plan }

fn first_lineup() -> Lineup { Plan(example_setup(), example_split()).chosen() }

// A kit whose only errors are these, in millimeters of chord and of span.
fn rulers(chord: F64, span: F64) -> Lineup {
  var lineup = first_lineup()
  for i, error in [0.0, 0.0, 0.0, 0.0, chord, span] {
    lineup[i].percent_of_reading = 0.0
    lineup[i].percent_of_scale = 0.0
    lineup[i].fixed_error = error
  }

  lineup
}

test "a half goes up, and less than that goes down, even to nothing" {
  expect whole_percents([125, 4, 871]) == [13, 0, 87]
  expect whole_percents([12_499, 500, 87_001]) == [12, 1, 87]
}

test "if the nearest percents don't total 100, those nearest to a half go the other way" {
  expect whole_percents([333, 334, 333]) == [33, 34, 33]
  expect whole_percents([207, 305, 488]) == [21, 30, 49]
  expect whole_percents([495, 495, 5, 5]) == [50, 50, 0, 0]
}

test "the largest is found before rounding, a tie goes to the first, and it's never what's unused" {
  expect usage_at(example_setup(), rulers(1.5, 3.2), 30.0)
    == Usage { is_too_coarse: false, percents: [0, 0, 0, 0, 12, 11, 77], largest: 4 }
  expect usage_at(example_setup(), rulers(0.75, 1.601), 30.0)
    == Usage { is_too_coarse: false, percents: [0, 0, 0, 0, 3, 3, 94], largest: 5 }
}

test "a kit that uses just what's allowed has nothing unused, and with any more it's too coarse" {
  // The example allows 16,666 ppm, which is 13.3328 mm of the span.
  expect usage_at(example_setup(), rulers(0.0, 13.3328), 30.0)?.percents == [0, 0, 0, 0, 0, 100, 0]
  expect usage_at(example_setup(), rulers(0.0, 13.3329), 30.0)?.percents == [0, 0, 0, 0, 0, 100]
}

test "with equal drags, only a kit with no error has anything unused" {
  var setup = example_setup()
  setup.readings.drag_a = setup.readings.drag_b
  expect usage_at(setup, first_lineup(), 30.0)?.percents == [33, 24, 3, 6, 23, 11]
  expect usage_at(setup, rulers(0.0, 0.0), 30.0)?.percents == [0, 0, 0, 0, 0, 0, 100]
}
