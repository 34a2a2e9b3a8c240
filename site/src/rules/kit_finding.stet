// The cheapest kit that covers the test speeds, or why there's none.
import ./cheapest_kit { KitRequest, cheapest_kit }
import ./covering { Goal }
import ./instrument { Instrument, cents_for }
import ./measurement { Measurement }
import ./speeds { Lineup }
import ./tenths { Tenths }
import ./test_speeds { SpeedRange }

pub type KitFinding =
  | kit(Lineup)
  // These have nothing that may be used and is in range at every test speed.
  | unreadable(List<Measurement>)
  // The lowest slowest speed that has a kit, and its cheapest kit.
  | too_slow(Tenths, Lineup)
  | none_even_at_fastest

spec fn has_instrument_for(request: KitRequest, measurement: Measurement) -> Bool {
  Goal { setup, speeds, .. } = request.goal
  any it in setup.instruments {
    request.allows(it, measurement) and every speed in speeds.slowest..=speeds.fastest {
      it.covers(setup.readings.reading_at(measurement, speed.meters_per_second()))
    }
  }
}

// Raising the slowest speed to anything below `limit` leaves no kit.
spec fn has_no_kit_from_below(request: KitRequest, limit: Tenths) -> Bool {
  every slowest in request.goal.speeds.slowest..=request.goal.speeds.fastest {
    if slowest < limit { starting_at(request, slowest).has_no_kit() }
  }
}

pub fn find_kit(request: KitRequest) -> KitFinding {
  // The page says that there's no kit only when there's none.
  claim if result is :kit(found) { request.is_best_met_by(found) } else { request.has_no_kit() }

  // The harm would be to send a group shopping for a kit when a cheaper one would do.
  claim every rival: Lineup {
    if request.is_met_by(rival) {
      result is :kit(found) and cents_for(found) <= cents_for(rival)
    }
  }

  claim every measurement: Measurement {
    (result is :unreadable(named) and named.has(measurement))
      == not has_instrument_for(request, measurement)
  }

  claim if result is :unreadable(named) { not named.is_empty() }
  claim if result is :too_slow(lowest, found) {
    request.goal.speeds.slowest < lowest <= request.goal.speeds.fastest
      and starting_at(request, lowest).is_best_met_by(found)
      and has_no_kit_from_below(request, lowest)
  }

  claim if result == :none_even_at_fastest {
    has_no_kit_from_below(request, request.goal.speeds.fastest + 1)
  }

  if cheapest_kit(request) is some(found) {
    proof a_kit_reads_everything(request, found)
    return :kit(found)
  }

  unreadable = Measurement.all.filter(measurement => not is_readable(request, measurement))
  if not unreadable.is_empty() { return :unreadable(unreadable) }

  // A search that has no kit to find ends at its first step, so it's cheap to try every speed.
  for slowest in request.goal.speeds.slowest + 1..=request.goal.speeds.fastest {
    invariant has_no_kit_from_below(request, slowest)

    if cheapest_kit(starting_at(request, slowest)) is some(found) {
      return :too_slow(slowest, found)
    }
  }

  :none_even_at_fastest
}

proof fn a_kit_reads_everything(request: KitRequest, kit: Lineup) {
  require request.is_met_by(kit)

  claim every measurement: Measurement { has_instrument_for(request, measurement) }

  Goal { setup, speeds, .. } = request.goal
  prove every measurement: Measurement {
    request.allows(kit[Int(measurement)], measurement)
      and every speed in speeds.slowest..=speeds.fastest {
        kit[Int(measurement)].covers(
          setup.readings.reading_at(measurement, speed.meters_per_second())
        )
      }
  }
}

fn starting_at(request: KitRequest, slowest: Tenths) -> KitRequest {
  require 1 <= slowest <= request.goal.speeds.fastest

  speeds = SpeedRange { ..request.goal.speeds, slowest }
  KitRequest(Goal { ..request.goal, speeds }, request.pins)
}

fn is_readable(request: KitRequest, measurement: Measurement) -> Bool {
  request.goal.setup.instruments.any(
    it => request.may_use(it, measurement) and stays_in_range(request.goal, it, measurement)
  )
}

fn stays_in_range(goal: Goal, offered: Instrument, measurement: Measurement) -> Bool {
  for speed in goal.speeds.slowest..=goal.speeds.fastest {
    reading = goal.setup.readings.reading_at(measurement, speed.meters_per_second())
    if not offered.covers(reading) { return false }
  }

  true
}
