// The instruments that are built into the tunnel, which the search for the cheapest kit has to use.
import ./measurement { Measurement, measurement_count }
import ./setup { Setup }

// For each measurement, the id of the instrument that's pinned for it.
pub type Pins = List<Int?> where it.size == measurement_count

pub const no_pins: Pins = [none, none, none, none, none, none]

pub fn can_pin(setup: Setup, measurement: Measurement, id: Int) -> Bool {
  setup.instruments.any(it => it.id == id and it.kind == measurement.kind)
}

pub fn are_sound(pins: Pins, setup: Setup) -> Bool {
  Measurement.all.all(measurement => {
    id = pins[Int(measurement)] else return true
    can_pin(setup, measurement, id)
  })
}

pub fn without(pins: Pins, id: Int) -> Pins {
  List.filled_by(measurement_count, i => if pins[i] == id { none } else { pins[i] })
}
