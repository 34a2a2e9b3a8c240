// The wind speeds at which a set of instruments can tell the two wings apart.
import ./combining { combined_square, contributions, is_root_of, root_of }
import ./instrument { Instrument }
import ./measurement { Measurement, measurement_count }
import ./setup { Setup }
import ./tenths { Tenths, fastest_tried, nearest_tried, slowest_tried }

// There's one for each measurement, in order.
pub type Lineup = List<Instrument> where it.size == measurement_count

pub type Fitness = good | too_coarse | out_of_range(Measurement)

// How a kit does at one speed. `square` is that of its combined error, and is none if an instrument
// is outside its range.
pub data Trial { fitness: Fitness, square: Int? }

// As a fraction of the answer.
pub fn Trial.error(self) -> F64? {
  claim match @square {
    some(square) => result is some(error) and is_root_of(error, square)
    none => result is none
  }

  root_of(try @square)
}

pub fn errors_at(setup: Setup, lineup: Lineup, speed: F64) -> List<Int> {
  claim result.size == measurement_count
  claim every i, it in lineup {
    result[i] == it.error(setup.readings.reading_at(Measurement.all[i], speed))
  }

  List.filled_by(
    measurement_count,
    i => lineup[i].error(setup.readings.reading_at(Measurement.all[i], speed)),
  )
}

pub spec fn is_in_range_at(
  setup: Setup,
  lineup: Lineup,
  speed: F64,
  measurement: Measurement,
) -> Bool {
  (offered, needed) = (lineup[Int(measurement)], setup.readings.reading_at(measurement, speed))
  offered.low <= needed.lowest and needed.highest <= offered.high
}

// A kit is good just when every reading is in range and the combined error is within what's
// allowed. If it's out of range, the measurement that's named really is.
spec fn is_right_trial(setup: Setup, lineup: Lineup, speed: F64, tried: Trial) -> Bool {
  if tried.fitness is :out_of_range(named) {
    return not is_in_range_at(setup, lineup, speed, named) and tried.square is none
  }

  square = combined_square(errors_at(setup, lineup, speed), setup.sources)
  (every i in 0..measurement_count { is_in_range_at(setup, lineup, speed, Measurement.all[i]) })
    and (tried.fitness == :good) == (square <= setup.allowed() * setup.allowed())
    and tried.square == square
}

pub fn trial(setup: Setup, lineup: Lineup, speed: F64) -> Trial {
  claim is_right_trial(setup, lineup, speed, result)

  for i, offered in lineup {
    measurement = Measurement.all[i]
    if not offered.covers(setup.readings.reading_at(measurement, speed)) {
      return Trial { fitness: :out_of_range(measurement), square: none }
    }
  }

  square = contributions(errors_at(setup, lineup, speed), setup.sources).sum()
  Trial { fitness: if square <= setup.allowed_square() { :good } else { :too_coarse }, square }
}

// How a kit does at every speed that's tried.
pub type Sweep { trials: List<Trial> }

pub fn Sweep.new(setup: Setup, lineup: Lineup) -> Sweep {
  // It ends at the last tenth that isn't past the top speed.
  claim F64(result.fastest()) == (setup.readings.top_speed * 10.0).floor()
  claim every speed in Tenths(1)..=result.fastest() {
    is_right_trial(setup, lineup, F64(speed) / 10.0, result.at(speed))
  }

  var trials = List<Trial>()
  for speed in slowest_tried..=fastest_tried(setup.readings.top_speed) {
    trials.push(trial(setup, lineup, speed.meters_per_second()))
  }

  Sweep { trials }
}

pub fn Sweep.fastest(self) -> Tenths { Tenths(@trials.size) }

pub fn Sweep.at(self, speed: Tenths) -> read Trial { @trials[Int(speed - slowest_tried)] }

// The speeds from `first` to `last`, which all came out the same way.
pub data Stretch { key first: Tenths, last: Tenths, fitness: Fitness }

pub fn Sweep.stretches(self) -> List<Stretch> {
  claim every stretch in result {
    1 <= stretch.first <= stretch.last <= @fastest()
      and every speed in stretch.first..=stretch.last { @at(speed).fitness == stretch.fitness }
  }

  // They follow on from each other, are as long as they can be, and leave no speed out.
  claim every i in 1..result.size { result[i].first == result[i - 1].last + 1 }
  claim every i in 1..result.size { result[i].fitness != result[i - 1].fitness }
  claim @trials.is_empty() or (result.first()?.first == 1 and result.last()?.last == @fastest())

  var found = List<Stretch>(), first = slowest_tried
  for speed in slowest_tried..=@fastest() {
    invariant 1 <= first <= speed and (speed <= @fastest() or first == speed)

    fitness = @at(speed).fitness
    if speed == @fastest() or @at(speed + 1).fitness != fitness {
      found.push(Stretch { first, last: speed, fitness })
      first = speed + 1
    }
  }

  found
}

// The harm would be to call a kit good enough at the dot when its good speeds say otherwise.
pub proof fn the_dot_agrees_with_the_good_speeds(setup: Setup, lineup: Lineup, speed: F64) {
  spec dot = nearest_tried(speed, setup.readings.top_speed)
  claim if trial(setup, lineup, dot.meters_per_second()) returns tried
      and Sweep(setup, lineup) returns sweep
      and sweep.stretches() returns parts {
    (tried.fitness == :good)
      == any part in parts { part.fitness == :good and part.first <= dot <= part.last }
  }
}
