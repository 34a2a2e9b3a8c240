// The things that are measured in a drag test, and the kinds of instrument that read them.
import json { Json }

pub table Kind        | label: Str              | unit: Str {
  force               | "Force"                 | "N"
  pressure_difference | "Differential pressure" | "Pa"
  absolute_pressure   | "Absolute pressure"     | "kPa"
  temperature         | "Temperature"           | "°C"
  length              | "Length"                | "mm"
}

pub Kind is Json

pub table Measurement | label: Str         | kind: Kind {
  drag                | "Drag force"       | :force
  dynamic_pressure    | "Dynamic pressure" | :pressure_difference
  air_pressure        | "Air pressure"     | :absolute_pressure
  temperature         | "Air temperature"  | :temperature
  chord               | "Chord"            | :length
  span                | "Span"             | :length
}

// A list that has an item for each measurement keeps them in the order of this table.
pub const measurement_count = 6

expect Measurement.all.size == measurement_count

pub fn Measurement.unit(self) -> Str { @kind.unit }
