// Whether a kit covers the test speeds.
import ./combining { combined_square }
import ./measurement { Measurement, measurement_count }
import ./setup { Setup }
import ./speeds { Lineup, Trial, errors_at, is_in_range_at, trial }
import ./split { whole }
import ./tenths { Tenths }
import ./test_speeds { SpeedRange }

pub type Share = Int where 0 <= it <= whole

// What a kit is judged by. Of the budget, only the reserve comes into it.
pub data Goal { setup: Setup, reserve: Share, speeds: SpeedRange }

pub spec fn Goal.square_at(self, lineup: Lineup, speed: Tenths) -> Int {
  combined_square(errors_at(@setup, lineup, speed.meters_per_second()), @setup.sources)
}

// Every instrument is in range, and their combined error leaves the `kept` share untouched.
pub spec fn Goal.is_met_at(self, lineup: Lineup, speed: Tenths, kept: Int) -> Bool {
  (every i in 0..measurement_count {
    is_in_range_at(@setup, lineup, speed.meters_per_second(), Measurement.all[i])
  }) and @square_at(lineup, speed) * whole <= @setup.allowed() * @setup.allowed() * (whole - kept)
}

// This is the rule for covering.
pub spec fn Goal.is_covered_by(self, lineup: Lineup) -> Bool {
  every speed in @speeds.slowest..=@speeds.fastest { @is_met_at(lineup, speed, @reserve) }
}

// The largest square of a combined error that leaves the reserve untouched.
pub fn Goal.room(self) -> Int { @setup.allowed_square() * (whole - @reserve) / whole }

pub table Coverage | label: Str {
  covers           | "Covers the test speeds"
  uses_reserve     | "Covers the test speeds only by using the reserve"
  falls_short      | "Doesn't cover the test speeds"
}

pub fn Goal.coverage(self, lineup: Lineup) -> Coverage {
  claim (result == :covers) == @is_covered_by(lineup)
  claim (result != :falls_short)
    == every speed in @speeds.slowest..=@speeds.fastest { @is_met_at(lineup, speed, 0) }

  room = @room()
  var found = Coverage.covers
  for speed in @speeds.slowest..=@speeds.fastest {
    Trial { fitness: :good, square: some(square) } =
      trial(@setup, lineup, speed.meters_per_second()) else return :falls_short
    if square > room { found = :uses_reserve }
  }

  found
}
