const lab = Readings {
  drag_a: 1.53,
  drag_b: 1.47,
  dynamic_pressure: 540.0,
  air_pressure: 101.0,
  temperature: 20.0,
  chord: 300.0,
  span: 800.0,
  flow: :turbulent,
  top_speed: 60.0,
}

test "the speed, the coefficient and the allowed error match a calculation by hand" {
  expect lab.speed().is_near(29.997, 0.001)
  expect lab.drag_coefficient(lab.drag_a).is_near(0.0118056, 1e-7)
  expect lab.allowed_error().is_near(0.02, 1e-12)
}

test "at the allowed error, the wings' error bars just touch" {
  allowed = lab.allowed_error()
  expect (lab.drag_b * (1.0 + allowed)).is_near(lab.drag_a * (1.0 - allowed), 1e-12)
}

// The whole formula for the corrected coefficient, up to a constant, with one reading scaled.
fn corrected_coefficient(flow: Flow, scaled: Measurement, factor: F64) -> F64 {
  var values = [1.47, 540.0, 101_000.0, 293.15, 0.3, 0.8]
  values[Int(scaled)] *= factor
  [force, q, pressure, kelvin, chord, span] = values
  density = pressure / (287.05 * kelvin)
  viscosity = 1.458e-6 * kelvin.pow(1.5) / (kelvin + 110.4)
  reynolds = density * (2.0 * q / density).sqrt() * chord / viscosity
  force / (q * chord * span) * reynolds.pow(flow.exponent)
}

test "each sensitivity is the slope of the whole formula" {
  (flow, measurement) = (each(Flow.all), each(Measurement.all))
  before = corrected_coefficient(flow, measurement, 1.0)
  after = corrected_coefficient(flow, measurement, 1.000001)
  slope = (after / before - 1.0) / 0.000001
  expect Readings { ..lab, flow }.sensitivity(measurement).is_near(slope, 1e-5)
}

test "the drag reading spans both wings, and is judged at the lower" {
  drag = lab.reading(:drag)
  expect (drag.lowest, drag.highest) == (1.47, 1.53)
  expect drag.effect_per_unit.is_near(1.0 / 1.47, 1e-12)
}

test "a degree counts against the absolute temperature, even at freezing" {
  freezing = Readings { ..lab, temperature: 0.0 }
  expect freezing.reading(:temperature).effect_per_unit.is_near(0.2576 / 273.15, 1e-6)
}

test "at twice the speed, only the force and the dynamic pressure grow" {
  twice = lab.speed() * 2.0
  expect lab.reading_at(:dynamic_pressure, twice).lowest.is_near(2160.0, 1e-9)
  expect lab.reading_at(:drag, twice).highest.is_near(1.53 * 3.482202, 1e-5)
  expect lab.reading_at(:drag, twice).effect_per_unit.is_near(1.0 / (1.47 * 3.482202), 1e-6)
  expect lab.reading_at(:span, twice) == lab.reading(:span)
}
