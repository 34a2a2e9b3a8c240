import ./example { example_kits, example_setup }
import ./helpers { first_lineup }

// A kit whose only errors are these, in millimeters of chord and of span.
fn rulers(chord: F64, span: F64) -> Lineup {
  var lineup = first_lineup()
  for i, error in [0.0, 0.0, 0.0, 0.0, chord, span] {
    lineup[i].percent_of_reading = 0.0
    lineup[i].percent_of_scale = 0.0
    lineup[i].fixed_error = error
  }

  lineup
}

test "a half goes up, and less than that goes down, even to nothing" {
  expect whole_percents([125, 4, 871]) == [13, 0, 87]
  expect whole_percents([12_499, 500, 87_001]) == [12, 1, 87]
}

test "if the nearest percents don't total 100, those nearest to a half go the other way" {
  expect whole_percents([333, 334, 333]) == [33, 34, 33]
  expect whole_percents([207, 305, 488]) == [21, 30, 49]
  expect whole_percents([495, 495, 5, 5]) == [50, 50, 0, 0]
}

test "the largest is found before rounding, a tie goes to the first, and it's never what's unused" {
  expect usage_at(example_setup(), rulers(1.5, 3.2), 30.0)
    == Usage { is_too_coarse: false, percents: [0, 0, 0, 0, 12, 11, 77], largest: 4 }
  expect usage_at(example_setup(), rulers(0.75, 1.601), 30.0)
    == Usage { is_too_coarse: false, percents: [0, 0, 0, 0, 3, 3, 94], largest: 5 }
}

test "a kit that uses just what's allowed has nothing unused, and with any more it's too coarse" {
  // The example allows 16,666 ppm, which is 13.3328 mm of the span.
  expect usage_at(example_setup(), rulers(0.0, 13.3328), 30.0)?.percents == [0, 0, 0, 0, 0, 100, 0]
  expect usage_at(example_setup(), rulers(0.0, 13.3329), 30.0)?.percents == [0, 0, 0, 0, 0, 100]
}

test "with equal drags, only a kit with no error has anything unused" {
  var setup = example_setup()
  setup.readings.drag_a = setup.readings.drag_b
  expect usage_at(setup, first_lineup(), 30.0)?.percents == [33, 24, 3, 6, 23, 11]
  expect usage_at(setup, rulers(0.0, 0.0), 30.0)?.percents == [0, 0, 0, 0, 0, 0, 100]
}

// The exact shares, from the rules' words. It has no parts per million, and no largest error.
fn model_shares(setup: Setup, lineup: Lineup, speed: F64) -> List<F64>? {
  var errors = List<F64>(), totals = [0.0; 4]
  for i, it in lineup {
    reading = setup.readings.reading_at(Measurement.all[i], speed)
    if reading.lowest < it.low or reading.highest > it.high { return none }
    errors.push(it.uncertainty(reading.lowest) * reading.effect_per_unit)
    totals[Int(setup.sources[i])] += errors[i]
  }

  var parts = List<F64>()
  for i, source in setup.sources {
    parts.push(errors[i] * if source == :independent { errors[i] } else { totals[Int(source)] })
  }

  unused = setup.readings.allowed_error().powi(2) - parts.sum()
  if unused >= 0.0 { parts.push(unused) }
  parts.map(part => part * 100.0 / parts.sum())
}

test "the example's kits have the model's shares at every speed" {
  var setup = example_setup()
  if each(false, true) { setup.sources = [:b, :b, :c, :independent, :b, :c] }
  lineup = example_kits()[each(0..3)].lineup(setup) else panic("the example has its instruments")
  for tenths in 1..=600 {
    speed = F64(tenths) / 10.0
    (found, modeled) = (usage_at(setup, lineup, speed), model_shares(setup, lineup, speed))
    expect found?.percents.size == modeled?.size
    (some(shown), some(exact)) = (found, modeled) else continue
    for i, share in exact { expect F64(shown.percents[i]).is_near(share, 1.0) }
    expect exact[..measurement_count].all(share => share <= exact[shown.largest])
  }
}

test "in a very light wind, errors of over 1000% keep their proportions" {
  expect usage_at(example_setup(), first_lineup(), 0.1)
    == Usage { is_too_coarse: true, percents: [10, 90, 0, 0, 0, 0], largest: 1 }
  expect usage_at(example_setup(), first_lineup(), 0.7)?.percents == [19, 81, 0, 0, 0, 0]
}
