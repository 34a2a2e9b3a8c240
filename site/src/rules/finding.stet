// The cheapest kit that covers the test speeds, or why there's none.
import ./cheapest_kit { Request, cheapest_kit }
import ./covering { Goal }
import ./instrument { Instrument }
import ./measurement { Measurement }
import ./speeds { Lineup }
import ./test_speeds { SpeedRange, from_tenths }

pub type Finding =
  | kit(Lineup)
  // These have nothing that may be used and is in range at every test speed.
  | unreadable(List<Measurement>)
  // The lowest slowest speed that has a kit, in tenths of a m/s, and its cheapest kit.
  | too_slow(Int, Lineup)
  | none_even_at_fastest

pub fn find(request: Request) -> Finding {
  if cheapest_kit(request) is some(found) { return :kit(found) }
  unreadable = Measurement.all.filter(measurement => not is_readable(request, measurement))
  if not unreadable.is_empty() { return :unreadable(unreadable) }

  // A search that has no kit to find ends at its first step, so it's cheap to try every speed.
  for slowest in request.goal.speeds.slowest + 1..=request.goal.speeds.fastest {
    if cheapest_kit(starting_at(request, slowest)) is some(found) {
      return :too_slow(slowest, found)
    }
  }

  :none_even_at_fastest
}

fn starting_at(request: Request, slowest: Int) -> Request {
  require 1 <= slowest <= request.goal.speeds.fastest

  speeds = SpeedRange { ..request.goal.speeds, slowest }
  Request { ..request, goal: Goal { ..request.goal, speeds } }
}

fn is_readable(request: Request, measurement: Measurement) -> Bool {
  request.goal.setup.instruments.any(
    it => request.may_use(it, measurement) and stays_in_range(request.goal, it, measurement)
  )
}

fn stays_in_range(goal: Goal, offered: Instrument, measurement: Measurement) -> Bool {
  for tenths in goal.speeds.slowest..=goal.speeds.fastest {
    reading = goal.setup.readings.reading_at(measurement, from_tenths(tenths))
    if not offered.covers(reading) { return false }
  }

  true
}
