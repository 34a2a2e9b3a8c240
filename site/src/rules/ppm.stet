// An error in the answer is counted in whole parts per million of it, so that sums are exact.

pub const ppm_per_unit = 1_000_000

// An error of more than 1000% is counted as 1000%, which is far past anything that can be allowed.
pub const max_error = 10 * ppm_per_unit

pub type Ppm = Int where 0 <= it <= max_error

// An instrument's error is rounded up and a limit down, so rounding can't let a poor one through.
// The slack only keeps a float's last digit from deciding an exact tie.
const float_slack = 1e-6

pub fn ppm_rounded_up(fraction: F64) -> Ppm {
  claim if 0.0 <= fraction <= 10.0 { -1e-5 <= F64(result) - fraction * 1e6 <= 1.0 }
  claim if fraction > 10.0 { result == max_error }

  (fraction * F64(ppm_per_unit) - float_slack).ceil().to_int_clamped(0, max_error)
}

pub fn ppm_rounded_down(fraction: F64) -> Ppm {
  claim if 0.0 <= fraction <= 10.0 { -1e-5 <= fraction * 1e6 - F64(result) <= 1.0 }

  (fraction * F64(ppm_per_unit) + float_slack).floor().to_int_clamped(0, max_error)
}

pub fn fraction_of(ppm: Int) -> F64 { F64(ppm) / F64(ppm_per_unit) }

test "rounding favors safety, but an exact tie is met" {
  expect (ppm_rounded_up(0.0010004), ppm_rounded_down(0.0010006)) == (1001, 1000)
  expect ppm_rounded_up(0.1 * 0.07) == ppm_rounded_down(0.007)
  expect ppm_rounded_up(1e30) == max_error
}
