// The wind speeds at which a set of instruments can tell the two wings apart.
import ./combining { combined_error, combined_square, contributions, is_root_of }
import ./instrument { Instrument }
import ./measurement { Measurement, measurement_count }
import ./readings { TopSpeed }
import ./setup { Setup }

// There's one for each measurement, in order.
pub type Lineup = List<Instrument> where it.size == measurement_count

pub type Fitness = good | too_coarse | out_of_range(Measurement)

// There's no error to give if an instrument is outside its range.
pub data Trial { fitness: Fitness, error: F64? }

pub fn errors_at(setup: Setup, lineup: Lineup, speed: F64) -> List<Int> {
  claim result.size == measurement_count
  claim every i, it in lineup {
    result[i] == it.error(setup.readings.reading_at(Measurement.all[i], speed))
  }

  List.filled_by(
    measurement_count,
    i => lineup[i].error(setup.readings.reading_at(Measurement.all[i], speed)),
  )
}

pub spec fn is_in_range_at(
  setup: Setup,
  lineup: Lineup,
  speed: F64,
  measurement: Measurement,
) -> Bool {
  (offered, needed) = (lineup[Int(measurement)], setup.readings.reading_at(measurement, speed))
  offered.low <= needed.lowest and needed.highest <= offered.high
}

// A kit is good just when every reading is in range and the combined error is within what's
// allowed. If it's out of range, the measurement that's named really is.
spec fn is_right_trial(setup: Setup, lineup: Lineup, speed: F64, tried: Trial) -> Bool {
  if tried.fitness is :out_of_range(named) {
    return not is_in_range_at(setup, lineup, speed, named) and tried.error is none
  }

  square = combined_square(errors_at(setup, lineup, speed), setup.sources)
  (every i in 0..measurement_count { is_in_range_at(setup, lineup, speed, Measurement.all[i]) })
    and (tried.fitness == :good) == (square <= setup.allowed() * setup.allowed())
    and tried.error is some(error)
    and is_root_of(error, square)
}

pub fn trial(setup: Setup, lineup: Lineup, speed: F64) -> Trial {
  claim is_right_trial(setup, lineup, speed, result)

  for i, offered in lineup {
    measurement = Measurement.all[i]
    if not offered.covers(setup.readings.reading_at(measurement, speed)) {
      return Trial { fitness: :out_of_range(measurement), error: none }
    }
  }

  errors = errors_at(setup, lineup, speed)
  is_good = contributions(errors, setup.sources).sum() <= setup.allowed() * setup.allowed()
  Trial {
    fitness: if is_good { :good } else { :too_coarse },
    error: combined_error(errors, setup.sources),
  }
}

// A sweep tries every tenth of a meter a second, from 0.1 up.
pub fn speed_at(position: Int) -> F64 { F64(position + 1) / 10.0 }

pub fn speed_count(top: TopSpeed) -> Int {
  claim 10 <= result <= 3400 and F64(result) == (top * 10.0).floor()

  (top * 10.0).floor().to_int_clamped(0, 10_000)
}

// The position in a sweep whose speed is nearest to this one.
pub fn nearest_position(speed: F64, top: TopSpeed) -> Int {
  spec tenths = speed * 10.0
  claim 0 <= result < speed_count(top)
  claim every other in 0..speed_count(top) {
    if 0.0 <= tenths <= 1e9 {
      (F64(result + 1) - tenths).abs() <= (F64(other + 1) - tenths).abs() + 1e-6
    }
  }

  (speed * 10.0).round().to_int_clamped(1, speed_count(top)) - 1
}

pub fn sweep(setup: Setup, lineup: Lineup) -> List<Trial> {
  // It ends at the last tenth that isn't past the top speed.
  claim F64(result.size) == (setup.readings.top_speed * 10.0).floor()
  claim every position, tried in result {
    is_right_trial(setup, lineup, F64(position + 1) / 10.0, tried)
  }

  count = speed_count(setup.readings.top_speed)
  List.filled_by(count, position => trial(setup, lineup, speed_at(position)))
}

// The positions in a sweep from `first` to `last`, which all came out the same way.
pub data Stretch { key first: Int, last: Int, fitness: Fitness }

pub fn stretches(trials: [Trial]) -> List<Stretch> {
  claim every stretch in result {
    0 <= stretch.first <= stretch.last < trials.size
      and every at in stretch.first..=stretch.last { trials[at].fitness == stretch.fitness }
  }

  // They follow on from each other, are as long as they can be, and leave no speed out.
  claim every i in 1..result.size { result[i].first == result[i - 1].last + 1 }
  claim every i in 1..result.size { result[i].fitness != result[i - 1].fitness }
  claim trials.is_empty() or (result.first()?.first == 0 and result.last()?.last == trials.size - 1)

  var found = List<Stretch>(), first = 0
  for at, tried in trials {
    invariant 0 <= first <= at and (at < trials.size or first == at)

    if trials.get(at + 1)?.fitness != tried.fitness {
      found.push(Stretch { first, last: at, fitness: tried.fitness })
      first = at + 1
    }
  }

  found
}

// The harm would be to call a kit good enough at the dot when its good speeds say otherwise.
pub proof fn the_dot_agrees_with_the_good_speeds(setup: Setup, lineup: Lineup, speed: F64) {
  spec dot = nearest_position(speed, setup.readings.top_speed)
  claim if trial(setup, lineup, speed_at(dot)) returns tried
      and sweep(setup, lineup) returns trials
      and stretches(trials) returns parts {
    (tried.fitness == :good)
      == any part in parts { part.fitness == :good and part.first <= dot <= part.last }
  }
}
