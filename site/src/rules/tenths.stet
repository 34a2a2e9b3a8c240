// The wind speeds at which kits are tried: every tenth of a meter a second, up to the top speed.
import ./readings { TopSpeed }

// Tenths(300) is 30.0 m/s. The dot, the test speeds and a kit's good speeds are all counted so.
pub type Tenths = distinct Int

pub const slowest_tried = Tenths(1)

pub fn Tenths.meters_per_second(self) -> F64 { F64(self) / 10.0 }

// The last tenth that isn't past the top speed.
pub fn fastest_tried(top: TopSpeed) -> Tenths {
  claim 10 <= result <= 3400 and F64(result) == (top * 10.0).floor()

  Tenths((top * 10.0).floor().to_int_clamped(0, 10_000))
}

pub fn nearest_tried(meters_per_second: F64, top: TopSpeed) -> Tenths {
  spec exact = meters_per_second * 10.0
  claim 1 <= result <= fastest_tried(top)
  claim every other in Tenths(1)..=fastest_tried(top) {
    if 0.0 <= exact <= 1e9 {
      (F64(result) - exact).abs() <= (F64(other) - exact).abs() + 1e-6
    }
  }

  Tenths((meters_per_second * 10.0).round().to_int_clamped(1, Int(fastest_tried(top))))
}

test "no top speed in tenths loses its last step to rounding" {
  for tenths in 10..=3400 { expect fastest_tried(F64(tenths) / 10.0) == Tenths(tenths) }
}
