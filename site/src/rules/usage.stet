// Where a kit's error goes at one wind speed.
import ./apportion { apportion }
import ./combining { Sources, are_errors, combined_square, contributions, pooled }
import ./measurement { Measurement, measurement_count }
import ./ppm { fraction_of, max_error, ppm_per_unit, ppm_rounded_up }
import ./setup { Setup }
import ./speeds { Lineup, errors_at, is_in_range_at, trial }

pub data Usage {
  // If it is, the shares are of the kit's own error. Otherwise they're of what's allowed.
  is_too_coarse: Bool,
  // Each measurement's share, and then what's unused, unless the kit is too coarse.
  percents: List<Int>,
  // The position of the measurement that uses the most.
  largest: Int,
}

// There's none if an instrument is out of range.
pub fn usage_at(setup: Setup, lineup: Lineup, speed: F64) -> Usage? {
  claim (result is not none)
    == every i in 0..measurement_count { is_in_range_at(setup, lineup, speed, Measurement.all[i]) }
  claim if result is some(found) {
    is_right_usage(
      errors_in_proportion(setup, lineup, speed),
      setup.sources,
      setup.allowed(),
      found,
    )
  }

  // The harm would be shares that don't add up, or allowance to spare in a kit that has none.
  claim if result is some(found) {
    square = combined_square(errors_at(setup, lineup, speed), setup.sources)
    found.percents.sum() == 100
      and (every percent in found.percents { percent >= 0 })
      and (found.percents.size > measurement_count) == (square <= setup.allowed() * setup.allowed())
  }

  if trial(setup, lineup, speed).fitness is :out_of_range(_) { return none }
  errors = errors_in_proportion(setup, lineup, speed)
  proof the_largest_error_is_too_coarse(errors, setup.sources, setup.allowed())
  proof the_largest_error_is_too_coarse(
    errors_at(setup, lineup, speed),
    setup.sources,
    setup.allowed(),
  )
  squares = contributions(errors, setup.sources)
  is_too_coarse = squares.sum() > setup.allowed_square()
  largest = squares.find_max_by(square => square) else panic("there are no measurements")
  unused = setup.square_to_share() - squares.sum()
  weights = if is_too_coarse { squares } else { squares + [unused] }
  Usage { is_too_coarse, percents: whole_percents(weights), largest }
}

// In a very light wind, errors pass the largest that's counted, and would all look alike. Only
// their proportions matter then, so they're scaled down together.
fn errors_in_proportion(setup: Setup, lineup: Lineup, speed: F64) -> List<Int> {
  claim are_errors(result)
  claim result == errors_at(setup, lineup, speed)
    or (result.has(max_error) and errors_at(setup, lineup, speed).has(max_error))

  errors = errors_at(setup, lineup, speed)
  effects = Measurement.all.map(it => lineup[Int(it)].effect(setup.readings.reading_at(it, speed)))
  worst = effects.find_max_by(effect => effect) else panic("there are no measurements")
  if errors[worst] < max_error { return errors }
  scale = fraction_of(max_error) / effects[worst]
  List.filled_by(measurement_count, i => if i == worst {
    max_error
  } else {
    ppm_rounded_up(effects[i] * scale)
  })
}

spec fn is_right_usage(errors: [Int], sources: Sources, allowed: Int, found: Usage) -> Bool {
  used = range_list(0, measurement_count).map(i => errors[i] * pooled(errors, sources, i))
  square = combined_square(errors, sources)
  unused = max(allowed * allowed, 1) - square
  found.is_too_coarse == (square > allowed * allowed)
    and are_percents_of(found.percents, if found.is_too_coarse { used } else { used + [unused] })
    and 0 <= found.largest < measurement_count
    and (every part in used { part <= used[found.largest] })
    and every i in 0..found.largest { used[i] < used[found.largest] }
}

// Halves go up.
spec fn nearest_percent(weight: Int, total: Int) -> Int {
  100 * weight / total + if 2 * (100 * weight % total) >= total { 1 } else { 0 }
}

spec fn nearest_percents(weights: [Int]) -> [Int] {
  weights.map(weight => nearest_percent(weight, weights.sum()))
}

// They're the nearest if those total 100, and are always less than one from their exact values.
spec fn are_percents_of(percents: [Int], weights: [Int]) -> Bool {
  total = weights.sum()
  total > 0
    and percents.size == weights.size
    and (every i, percent in percents { (percent * total - 100 * weights[i]).abs() < total })
    and if nearest_percents(weights).sum() == 100 { percents == nearest_percents(weights) }
}

fn whole_percents(weights: [Int]) -> List<Int> {
  require weights.sum() > 0, every weight in weights { weight >= 0 }

  claim are_percents_of(result, weights)
  claim result.sum() == 100 and every percent in result { percent >= 0 }

  total = weights.sum()
  nearest = weights.map(weight => (200 * weight + total) / (2 * total))
  prove every i, weight in weights { nearest[i] == nearest_percent(weight, total) } by {
    adding_a_half_rounds(weight, total)
  }

  prove nearest == nearest_percents(weights)

  // Displayed shares have to total exactly 100, and the nearest don't always.
  if nearest.sum() == 100 { nearest } else { apportion(100, weights) }
}

proof fn adding_a_half_rounds(weight: Int, total: Int) {
  require weight >= 0, total > 0

  claim (200 * weight + total) / (2 * total) == nearest_percent(weight, total)
}

proof fn the_largest_error_is_too_coarse(errors: [Int], sources: Sources, allowed: Int) {
  require are_errors(errors), 0 <= allowed <= ppm_per_unit

  claim if errors.has(max_error) { combined_square(errors, sources) > allowed * allowed }
}
