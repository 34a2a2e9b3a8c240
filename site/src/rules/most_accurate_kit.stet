// The most accurate kit that's on offer, whatever it costs, and whether even that is too coarse.
import ./combining {
  are_errors, combined_error, combined_square, contributions, is_root_of,
  larger_errors_combine_to_more,
}
import ./instrument { Instrument }
import ./measurement { Measurement, measurement_count }
import ./ppm { max_error }
import ./setup { Setup, meets }
import ./speeds { Lineup }

// It's listed, available, of the right kind and in range, however coarse it may be.
spec fn is_on_offer(setup: Setup, measurement: Measurement, offered: Instrument) -> Bool {
  meets(setup, offered, measurement, max_error)
    and any it in setup.instruments { identical(it, offered) }
}

spec fn is_kit_on_offer(setup: Setup, kit: Lineup) -> Bool {
  every i, it in kit { is_on_offer(setup, Measurement.all[i], it) }
}

fn errors_of(setup: Setup, kit: Lineup) -> List<Int> {
  claim are_errors(result)
  claim every i, it in kit { result[i] == setup.error(it, Measurement.all[i]) }

  List.filled_by(measurement_count, i => setup.error(kit[i], Measurement.all[i]))
}

spec fn is_most_accurate(setup: Setup, measurement: Measurement, best: Instrument) -> Bool {
  is_on_offer(setup, measurement, best) and every rival in setup.instruments {
    if is_on_offer(setup, measurement, rival) {
      setup.error(best, measurement) <= setup.error(rival, measurement)
    }
  }
}

fn most_accurate(setup: Setup, measurement: Measurement) -> Instrument? {
  claim match result {
    some(best) => is_most_accurate(setup, measurement, best)
    none => every it in setup.instruments { not is_on_offer(setup, measurement, it) }
  }

  usable = setup.instruments.filter(it => setup.can_read(it, measurement))
  usable.min_by(it => setup.error(it, measurement))
}

// This is none if a reading has no instrument.
fn most_accurate_kit(setup: Setup) -> Lineup? {
  claim match result {
    some(best) => every i, it in best { is_most_accurate(setup, Measurement.all[i], it) }
    none => every kit: Lineup { not is_kit_on_offer(setup, kit) }
  }

  Lineup.of(Measurement.all.filter_map(measurement => most_accurate(setup, measurement)))
}

// What's allowed is rounded down, so a kit that's over it by less than that isn't ruled out.
spec fn is_over_allowed(setup: Setup, kit: Lineup) -> Bool {
  errors = errors_of(setup, kit)
  combined_square(errors, setup.sources) > setup.allowed() * setup.allowed()
    and combined_error(errors, setup.sources) > setup.readings.allowed_error()
}

// The most accurate kit's error, if that's more than the whole allowed error, reserve included.
pub fn hopeless_error(setup: Setup) -> F64? {
  claim match most_accurate_kit(setup) {
    some(best) => (result is not none) == is_over_allowed(setup, best)
      and if result is some(error) {
        is_root_of(error, combined_square(errors_of(setup, best), setup.sources))
      }
    none => result is none
  }

  // The harm would be to have a group buy an instrument when it has a kit that would do.
  claim every kit: Lineup {
    if result is not none and is_kit_on_offer(setup, kit) {
      combined_square(errors_of(setup, kit), setup.sources) > setup.allowed() * setup.allowed()
    }
  }

  errors = errors_of(setup, try most_accurate_kit(setup))
  prove every kit: Lineup {
    if is_kit_on_offer(setup, kit) {
      combined_square(errors, setup.sources)
        <= combined_square(errors_of(setup, kit), setup.sources)
    }
  } by {
    larger_errors_combine_to_more(errors, errors_of(setup, kit), setup.sources)
  }

  if contributions(errors, setup.sources).sum() <= setup.allowed_square() { return none }
  error = combined_error(errors, setup.sources)
  if error > setup.readings.allowed_error() { error } else { none }
}
