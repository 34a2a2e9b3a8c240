// The made-up test and instruments that a first visit starts with.
import ./combining { Sources }
import ./instrument { Instrument, Name, Price, Terms }
import ./kit { Kit }
import ./measurement { Kind }
import ./readings { Readings }
import ./setup { Setup }
import ./split { Split, reserve }
import ./test_speeds { TestSpeeds }

const first_run = Readings {
  drag_a: 1.525,
  drag_b: 1.475,
  dynamic_pressure: 540.0,
  air_pressure: 101.0,
  temperature: 20.0,
  chord: 300.0,
  span: 800.0,
  flow: :turbulent,
  top_speed: 60.0,
}

// The chord and the span are both checked against the workshop's one reference bar.
const sources: Sources = [:independent, :independent, :independent, :independent, :a, :a]

// The three errors are a percentage of the reading, one of full scale, and a fixed amount.
table Sample | title: Str | kind: Kind | low: F64 | high: F64 | errors: (F64, F64, F64)
    | terms: Terms | cost: Price {
  hobby_cell   | "Hobby load cell"        | :force               | 0.0   | 20.0   | (0.0, 0.085, 0.0) | :buy    | 45
  beam_cell    | "Bending beam cell"      | :force               | 0.0   | 10.0   | (0.1, 0.1, 0.0)   | :buy    | 380
  sting        | "Sting balance"          | :force               | 0.0   | 25.0   | (0.1, 0.025, 0.0) | :borrow | 900
  fine_cell    | "Precision load cell"    | :force               | 0.0   | 3.0    | (0.05, 0.1, 0.0)  | :buy    | 1450
  microbalance | "Microbalance"           | :force               | 0.0   | 1.0    | (0.0, 0.02, 0.0)  | :borrow | 0
  u_tube       | "U-tube manometer"       | :pressure_difference | 0.0   | 2500.0 | (0.0, 0.0, 9.8)   | :borrow | 0
  handheld     | "Handheld manometer"     | :pressure_difference | 0.0   | 2000.0 | (0.5, 0.2, 0.0)   | :buy    | 160
  transducer   | "Pressure transducer"    | :pressure_difference | 0.0   | 1000.0 | (0.0, 0.4, 0.0)   | :buy    | 520
  betz         | "Betz micromanometer"    | :pressure_difference | 0.0   | 2500.0 | (0.1, 0.0, 1.0)   | :borrow | 1100
  forecast     | "Airport weather report" | :absolute_pressure   | 90.0  | 108.0  | (0.0, 0.0, 2.5)   | :borrow | 0
  barometer    | "Digital barometer"      | :absolute_pressure   | 30.0  | 110.0  | (0.0, 0.0, 0.15)  | :buy    | 85
  wall         | "Wall thermometer"       | :temperature         | -10.0 | 50.0   | (0.0, 0.0, 4.0)   | :borrow | 0
  thermocouple | "Type K thermocouple"    | :temperature         | -50.0 | 400.0  | (0.0, 0.0, 2.2)   | :buy    | 35
  platinum     | "Platinum probe"         | :temperature         | -50.0 | 200.0  | (0.2, 0.0, 0.15)  | :buy    | 140
  tape         | "Tape measure"           | :length              | 0.0   | 3000.0 | (0.0, 0.0, 2.0)   | :borrow | 0
  rule         | "Steel rule"             | :length              | 0.0   | 1000.0 | (0.0, 0.0, 0.8)   | :buy    | 60
  caliper      | "Long caliper"           | :length              | 0.0   | 450.0  | (0.0, 0.0, 0.08)  | :buy    | 210
  arm          | "Measuring arm"          | :length              | 0.0   | 1800.0 | (0.0, 0.0, 0.05)  | :borrow | 650
}

fn Sample.instrument(self) -> Instrument {
  (percent_of_reading, percent_of_scale, fixed_error) = @errors
  Instrument {
    id: Int(self) + 1,
    name: @title,
    kind: @kind,
    low: @low,
    high: @high,
    percent_of_reading,
    percent_of_scale,
    fixed_error,
    terms: @terms,
    cost: @cost,
  }
}

pub fn example_setup() -> Setup {
  Setup { readings: first_run, sources, instruments: Sample.all.map(sample => sample.instrument()) }
}

pub const example_speeds = TestSpeeds { slowest: 20, fastest: 45 }

pub fn example_split() -> Split { with_locked_reserve([300, 300, 40, 60, 170, 80, 50]) }

pub fn example_kits() -> List<Kit> {
  [
    example_kit(1, "Shoestring", [485, 165, 25, 45, 155, 75, 50]),
    example_kit(2, "All-rounder", [159, 158, 158, 158, 159, 158, 50]),
    example_kit(3, "Light winds", [60, 60, 20, 30, 40, 20, 770]),
  ]
}

fn example_kit(id: Int, name: Name, shares: List<Int>) -> Kit {
  Kit.chosen_by(example_setup(), with_locked_reserve(shares), id, name)
    else panic("a share of the example is unmet")
}

fn with_locked_reserve(shares: List<Int>) -> Split {
  var split = Split(shares)
  split.set_locked(reserve, true)
  split
}
