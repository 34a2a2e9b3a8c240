// Whether a kit covers the test speeds.
import ./combining { combined_square, contributions }
import ./measurement { Measurement, measurement_count }
import ./setup { Setup }
import ./speeds { Lineup, errors_at, is_in_range_at }
import ./split { whole }
import ./tenths { Tenths }
import ./test_speeds { SpeedRange }

pub type Share = Int where 0 <= it <= whole

// What a kit is judged by. Of the budget, only the reserve comes into it.
pub data Goal { setup: Setup, reserve: Share, speeds: SpeedRange }

pub spec fn Goal.square_at(self, lineup: Lineup, tenths: Tenths) -> Int {
  combined_square(errors_at(@setup, lineup, tenths.meters_per_second()), @setup.sources)
}

// Every instrument is in range, and their combined error leaves the `kept` share untouched.
pub spec fn Goal.is_met_at(self, lineup: Lineup, tenths: Tenths, kept: Int) -> Bool {
  (every i in 0..measurement_count {
    is_in_range_at(@setup, lineup, tenths.meters_per_second(), Measurement.all[i])
  }) and @square_at(lineup, tenths) * whole <= @setup.allowed() * @setup.allowed() * (whole - kept)
}

// This is the rule for covering.
pub spec fn Goal.is_covered_by(self, lineup: Lineup) -> Bool {
  every tenths in @speeds.slowest..=@speeds.fastest { @is_met_at(lineup, tenths, @reserve) }
}

// The largest square of a combined error that leaves the `kept` share untouched.
pub fn Goal.room(self, kept: Share) -> Int {
  @setup.allowed() * @setup.allowed() * (whole - kept) / whole
}

pub fn Goal.fits_at(self, lineup: Lineup, tenths: Tenths, kept: Share) -> Bool {
  claim result == @is_met_at(lineup, tenths, kept)

  speed = tenths.meters_per_second()
  for i, offered in lineup {
    if not offered.covers(@setup.readings.reading_at(Measurement.all[i], speed)) { return false }
  }

  contributions(errors_at(@setup, lineup, speed), @setup.sources).sum() <= @room(kept)
}

pub table Coverage | label: Str {
  covers           | "Covers the test speeds"
  uses_reserve     | "Covers the test speeds only by using the reserve"
  falls_short      | "Doesn't cover the test speeds"
}

pub fn Goal.coverage(self, lineup: Lineup) -> Coverage {
  claim (result == :covers) == @is_covered_by(lineup)
  claim (result != :falls_short)
    == every tenths in @speeds.slowest..=@speeds.fastest { @is_met_at(lineup, tenths, 0) }

  var found = Coverage.covers
  for tenths in @speeds.slowest..=@speeds.fastest {
    if @fits_at(lineup, tenths, @reserve) { continue }
    if not @fits_at(lineup, tenths, 0) { return :falls_short }
    found = :uses_reserve
  }

  found
}
