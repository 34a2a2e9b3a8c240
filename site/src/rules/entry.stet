// The numbers in the readings, each as something that a person can enter.
import ./readings { Readings }

pub table Entry    | label: Str         | unit: Str | limits: (F64, F64) {
  drag_a           | "Wing A"           | "N"       | readings.force_limits
  drag_b           | "Wing B"           | "N"       | readings.force_limits
  dynamic_pressure | "Dynamic pressure" | "Pa"      | readings.dynamic_pressure_limits
  air_pressure     | "Air pressure"     | "kPa"     | readings.air_pressure_limits
  temperature      | "Temperature"      | "°C"      | readings.temperature_limits
  top_speed        | "Top speed"        | "m/s"     | readings.speed_limits
  chord            | "Chord"            | "mm"      | readings.length_limits
  span             | "Span"             | "mm"      | readings.length_limits
}

fn Entry.accepts(self, number: F64) -> Bool { @limits.0 <= number <= @limits.1 }

pub fn Entry.read(self, text: Str) -> F64? {
  number = try text.trim().to_float()
  if @accepts(number) { number } else { none }
}

pub fn Entry.get(self, entered: Readings) -> F64 {
  match self {
    :drag_a => entered.drag_a
    :drag_b => entered.drag_b
    :dynamic_pressure => entered.dynamic_pressure
    :air_pressure => entered.air_pressure
    :temperature => entered.temperature
    :top_speed => entered.top_speed
    :chord => entered.chord
    :span => entered.span
  }
}

pub fn Entry.set(self, edit entered: Readings, number: F64) {
  require @accepts(number)

  claim never panics
  claim @get(entered) == number

  match self {
    :drag_a => entered.drag_a = number
    :drag_b => entered.drag_b = number
    :dynamic_pressure => entered.dynamic_pressure = number
    :air_pressure => entered.air_pressure = number
    :temperature => entered.temperature = number
    :top_speed => entered.top_speed = number
    :chord => entered.chord = number
    :span => entered.span = number
  }
}
