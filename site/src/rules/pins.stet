// The instruments that are built into the tunnel, which the search for the cheapest kit has to use.
import ./measurement { measurement_count }

// For each measurement, the id of the instrument that's pinned for it.
pub type Pins = List<Int?> where it.size == measurement_count

pub const no_pins: Pins = [none, none, none, none, none, none]
