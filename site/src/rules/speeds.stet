// The wind speeds at which a set of instruments can tell the two wings apart.
import ./combining { combined_error, combined_square, contributions }
import ./instrument { Instrument }
import ./measurement { Measurement, measurement_count }
import ./setup { Setup }

// There's one for each measurement, in order.
pub type Lineup = List<Instrument> where it.size == measurement_count

pub type Fitness = good | too_coarse | out_of_range(Measurement)

// There's no error to give if an instrument is outside its range.
pub data Trial { fitness: Fitness, error: F64? }

fn errors_at(setup: Setup, lineup: Lineup, speed: F64) -> List<Int> {
  List.filled_by(
    measurement_count,
    i => lineup[i].error(setup.readings.reading_at(Measurement.all[i], speed)),
  )
}

pub fn trial(setup: Setup, lineup: Lineup, speed: F64) -> Trial {
  spec is_in_range = every i, it in lineup {
    needed = setup.readings.reading_at(Measurement.all[i], speed)
    it.low <= needed.lowest and needed.highest <= it.high
  }

  spec square = combined_square(errors_at(setup, lineup, speed), setup.sources)
  claim (result.fitness == :good) == (is_in_range and square <= setup.allowed() * setup.allowed())
  claim (result.fitness is :out_of_range(_)) == not is_in_range

  for i, offered in lineup {
    measurement = Measurement.all[i]
    if not offered.covers(setup.readings.reading_at(measurement, speed)) {
      return Trial { fitness: :out_of_range(measurement), error: none }
    }
  }

  errors = errors_at(setup, lineup, speed)
  is_good = contributions(errors, setup.sources).sum() <= setup.allowed() * setup.allowed()
  Trial {
    fitness: if is_good { :good } else { :too_coarse },
    error: combined_error(errors, setup.sources),
  }
}

// A sweep tries every tenth of a meter a second, from 0.1 up.
pub fn speed_at(position: Int) -> F64 { F64(position + 1) / 10.0 }

pub fn sweep(setup: Setup, lineup: Lineup) -> List<Trial> {
  count = (setup.readings.top_speed * 10.0).floor().to_int_clamped(0, 10_000)
  List.filled_by(count, position => trial(setup, lineup, speed_at(position)))
}

// The positions in a sweep from `first` to `last`, which all came out the same way.
pub data Stretch { key first: Int, last: Int, fitness: Fitness }

pub fn stretches(trials: [Trial]) -> List<Stretch> {
  claim every stretch in result {
    0 <= stretch.first <= stretch.last < trials.size
      and every at in stretch.first..=stretch.last { trials[at].fitness == stretch.fitness }
  }

  // They follow on from each other, and leave no speed out.
  claim every i in 1..result.size { result[i].first == result[i - 1].last + 1 }
  claim trials.is_empty() or (result.first()?.first == 0 and result.last()?.last == trials.size - 1)

  var found = List<Stretch>(), first = 0
  for at, tried in trials {
    invariant 0 <= first <= at and (at < trials.size or first == at)

    if trials.get(at + 1)?.fitness != tried.fitness {
      found.push(Stretch { first, last: at, fitness: tried.fitness })
      first = at + 1
    }
  }

  found
}
