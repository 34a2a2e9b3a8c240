// What the group reads in the tunnel, and the physics that turns it into a drag coefficient.
//
// The answer is Cd = F / (q c b), corrected to a common Reynolds number by Cd ∝ Re^-n so that two
// runs can be compared. That correction is how the air's pressure and temperature come into it.
import json { Json }
import ./measurement { Measurement }

const gas_constant = 287.05  // This is for dry air, in J/(kg K).
const zero_celsius = 273.15
const sutherland_kelvin = 110.4

// The lowest and the highest that can be entered.
pub const force_limits = (0.0001, 1e6)
pub const dynamic_pressure_limits = (0.1, 1e5)
pub const air_pressure_limits = (1.0, 2000.0)
pub const temperature_limits = (-200.0, 500.0)
pub const length_limits = (1.0, 1e5)
pub const speed_limits = (1.0, 340.0)

pub type Newtons = F64 where force_limits.0 <= it <= force_limits.1
pub type Pascals = F64 where dynamic_pressure_limits.0 <= it <= dynamic_pressure_limits.1
pub type Kilopascals = F64 where air_pressure_limits.0 <= it <= air_pressure_limits.1
pub type Celsius = F64 where temperature_limits.0 <= it <= temperature_limits.1
pub type Millimeters = F64 where length_limits.0 <= it <= length_limits.1
pub type TopSpeed = F64 where speed_limits.0 <= it <= speed_limits.1

// `exponent` is the n in Cd ∝ Re^-n, for skin friction on a flat plate.
pub table Flow | label: Str  | exponent: F64 {
  turbulent    | "Turbulent" | 0.2
  laminar      | "Laminar"   | 0.5
}

pub data Readings {
  drag_a: Newtons,
  drag_b: Newtons,
  dynamic_pressure: Pascals,
  air_pressure: Kilopascals,
  temperature: Celsius,
  chord: Millimeters,
  span: Millimeters,
  flow: Flow,
  top_speed: TopSpeed,
}

pub Readings is Json

// What one instrument has to read. Drag has two values, one for each wing, and the rest have one.
pub data Reading {
  lowest: F64,
  highest: F64,
  // The fraction by which the answer is off for an error of one unit, such as one newton.
  effect_per_unit: F64,
}

fn Readings.kelvin(self) -> F64 { @temperature + zero_celsius }

// The wind speed at which the readings were taken, in m/s.
pub fn Readings.speed(self) -> F64 {
  density = @air_pressure * 1000.0 / (gas_constant * @kelvin())
  (2.0 * @dynamic_pressure / density).sqrt()
}

pub fn Readings.drag_coefficient(self, drag: F64) -> F64 {
  square_meters = @chord * @span / 1e6
  drag / (@dynamic_pressure * square_meters)
}

// The largest relative error at which the two wings' error bars don't overlap.
pub fn Readings.allowed_error(self) -> F64 {
  claim 0.0 <= result <= 1.0

  (@drag_a - @drag_b).abs() / (@drag_a + @drag_b)
}

// The gap between the two wings' error bars, as a fraction of their two drags together.
pub spec fn Readings.gap_between_wings(self, error: F64) -> F64 {
  (lower, higher) = (min(@drag_a, @drag_b), max(@drag_a, @drag_b))
  (higher * (1.0 - error) - lower * (1.0 + error)) / (lower + higher)
}

// So the bars touch at the allowed error, are apart below it, and overlap above it.
pub proof fn the_gap_is_the_unused_error(entered: Readings, error: F64) {
  require 0.0 <= error <= 2.0

  claim (entered.gap_between_wings(error) - (entered.allowed_error() - error)).abs() <= 1e-12
}

// How many percent the answer moves when a reading is one percent too high.
pub fn Readings.sensitivity(self, measurement: Measurement) -> F64 {
  n = @flow.exponent
  viscosity_exponent = 1.5 - @kelvin() / (@kelvin() + sutherland_kelvin)
  match measurement {
    :drag => 1.0
    :dynamic_pressure => n / 2.0 - 1.0
    :air_pressure => n / 2.0
    :temperature => -n * (0.5 + viscosity_exponent)
    :chord => n - 1.0
    :span => -1.0
  }
}

pub fn Readings.reading(self, measurement: Measurement) -> Reading {
  claim result.lowest.abs() <= 1e6 and 1e-7 <= result.effect_per_unit <= 1e5

  (lowest, highest): (F64, F64) = match measurement {
    :drag => (min(@drag_a, @drag_b), max(@drag_a, @drag_b))
    :dynamic_pressure => (@dynamic_pressure, @dynamic_pressure)
    :air_pressure => (@air_pressure, @air_pressure)
    :temperature => (@temperature, @temperature)
    :chord => (@chord, @chord)
    :span => (@span, @span)
  }

  // An error counts for most against the lowest value, and a temperature's is relative to kelvin.
  size = if measurement == :temperature { @kelvin() } else { lowest }
  Reading { lowest, highest, effect_per_unit: @sensitivity(measurement).abs() / size }
}

// What the instrument would read with the same model and air at another wind speed.
pub fn Readings.reading_at(self, measurement: Measurement, speed: F64) -> Reading {
  ratio = speed / @speed()
  growth = match measurement {
    :drag => ratio.pow(2.0 - @flow.exponent)
    :dynamic_pressure => ratio * ratio
    else => 1.0
  }

  Reading { lowest, highest, effect_per_unit } = @reading(measurement)
  Reading {
    lowest: lowest * growth,
    highest: highest * growth,
    effect_per_unit: effect_per_unit / growth,
  }
}
