// What a split of the budget comes to: a limit and an instrument for each measurement.
import ./allowances { allowance, allowances_suffice }
import ./apportion { apportion }
import ./combining { combined_error, combined_square, contributions, is_root_of, pooled }
import ./instrument { Dollars, Instrument, cents_for, total_cost }
import ./measurement { Measurement, measurement_count }
import ./ppm { Ppm, ppm_per_unit }
import ./readings { the_gap_is_the_unused_error }
import ./setup { Setup, is_in_range, is_preferred, is_right_choice }
import ./split { Split, part_count, reserve, whole }

pub data Line {
  key measurement: Measurement,
  allowance: Int,
  choice: Instrument?,
  // A line that has no instrument is counted as using all of its allowance.
  error: Ppm,
}

pub data Plan {
  lines: List<Line>,
  // The share that each line really uses, and then what's unused.
  used: List<Int>,
  // The error in the answer, as a fraction of it.
  error: F64,
}

pub spec fn is_right_line(
  setup: Setup,
  split: Split,
  measurement: Measurement,
  line: Line,
) -> Bool {
  line.measurement == measurement
    and line.allowance == allowance(setup.allowed(), split.shares, setup.sources, Int(measurement))
    and line.error <= line.allowance
    and is_right_choice(setup, measurement, line.allowance, line.choice)
    and if line.choice is some(chosen) {
      is_in_range(chosen, measurement, setup.readings)
        and is_preferred(setup, measurement, line.allowance, chosen)
        and line.error == setup.error(chosen, measurement)
    } else {
      line.error == line.allowance
    }
}

fn line_for(setup: Setup, split: Split, measurement: Measurement) -> Line {
  claim is_right_line(setup, split, measurement, result)

  limit = allowance(setup.allowed(), split.shares, setup.sources, Int(measurement))
  choice = setup.cheapest(measurement, limit)
  error = if choice is some(chosen) { setup.error(chosen, measurement) } else { limit }
  Line { measurement, allowance: limit, choice, error }
}

spec fn Plan.errors(self) -> [Int] { @lines.map(line => line.error) }

// Whether a share is less than a tenth of a percent away from `part / full`.
spec fn is_share_of(share: Int, part: Int, full: Int) -> Bool {
  (share * full - whole * part).abs() < full
}

pub fn Plan.new(setup: Setup, split: Split) -> Plan {
  spec budget = setup.allowed() * setup.allowed()
  claim result.lines.size == measurement_count
  claim every i, line in result.lines { is_right_line(setup, split, Measurement.all[i], line) }

  // The errors together are within what's allowed, and leave the reserve untouched.
  claim combined_square(result.errors(), setup.sources) * whole
    <= budget * (whole - split.shares[reserve])

  // The headline's error is the one that the rule for common sources gives.
  claim is_root_of(result.error, combined_square(result.errors(), setup.sources))

  claim result.used.size == part_count and result.used.sum() == whole
  claim every i in 0..measurement_count { 0 <= result.used[i] <= split.shares[i] }

  // Each line shows as using its own part of the combined square, and what's left as unused.
  claim every i, line in result.lines {
    is_share_of(
      result.used[i],
      line.error * pooled(result.errors(), setup.sources, i),
      max(budget, 1),
    )
  }

  claim is_share_of(
    result.used[reserve],
    max(budget, 1) - combined_square(result.errors(), setup.sources),
    max(budget, 1),
  )

  lines = List.filled_by(measurement_count, i => line_for(setup, split, Measurement.all[i]))
  errors: List<Int> = lines.map(line => line.error)
  proof allowances_suffice(setup.allowed(), split.shares, setup.sources, errors)
  used = used_shares(setup, contributions(errors, setup.sources))
  Plan { lines, used, error: combined_error(errors, setup.sources) }
}

// The harm would be to say that a kit tells the wings apart when their error bars overlap. They
// never do, by more than a float's rounding.
pub proof fn error_bars_never_overlap(setup: Setup, split: Split) {
  claim if Plan(setup, split) returns made { setup.readings.gap_between_wings(made.error) >= -1e-8 }

  if Plan(setup, split) returns made {
    root_is_within(made.error, combined_square(made.errors(), setup.sources), setup.allowed())
    the_gap_is_the_unused_error(setup.readings, made.error)
  }
}

proof fn root_is_within(fraction: F64, square: Int, limit: Int) {
  require is_root_of(fraction, square), 0 <= limit <= ppm_per_unit, square <= limit * limit

  claim 0.0 <= fraction <= 2.0 and fraction * 1e6 <= F64(limit) + 1e-3

  (in_ppm, most) = (fraction * 1e6, F64(limit))
  prove F64(square) <= F64(limit * limit)
  prove F64(limit * limit) <= most * most + 1e-12 * most * most
  prove in_ppm * in_ppm <= most * most * (1.0 + 1e-11) + 1e-11
  squares_keep_order(in_ppm, most)
}

proof fn squares_keep_order(small: F64, large: F64) {
  require 0.0 <= small <= 2e6, 0.0 <= large <= 1e6
  require small * small <= large * large * (1.0 + 1e-11) + 1e-11

  claim small <= large + 1e-3
}

fn used_shares(setup: Setup, squares: [Int]) -> List<Int> {
  spec budget = setup.allowed() * setup.allowed()
  proved require squares.size == measurement_count and squares.sum() <= budget
  proved require every square in squares { square >= 0 }

  spec full = max(budget, 1)
  claim result.size == part_count and result.sum() == whole
  claim every i, square in squares { result[i] >= 0 and is_share_of(result[i], square, full) }
  claim is_share_of(result[reserve], full - squares.sum(), full)

  unused = setup.square_to_share() - squares.sum()
  apportion(whole, squares + [unused])
}

pub spec fn Plan.is_whole(self) -> Bool {
  every line in @lines { line.choice is not none }
}

pub fn Plan.unmet(self) -> List<Measurement> {
  @lines.filter(line => line.choice is none).map(line => line.measurement)
}

// The instruments that have been chosen, in the measurements' order.
pub fn Plan.chosen(self) -> List<Instrument> {
  claim result.size <= @lines.size and (result.size == @lines.size) == @is_whole()
  claim if @is_whole() {
    every i, line in @lines { line.choice == result[i] }
  }

  @lines.filter_map(line => line.choice)
}

// A plan has a cost only if every measurement has an instrument.
pub fn Plan.cost(self) -> Dollars? {
  claim (result is not none) == @is_whole()
  claim if result is some(cost) { cost.units == cents_for(@chosen()) }

  if @unmet().is_empty() { total_cost(@chosen()) } else { none }
}
