// An instrument's details as they're typed, and the checks that turn them into an Instrument.
import ./instrument {
  Dollars, Instrument, RangeEnd, Name, Offset, Percent, Price, Terms, full_scale,
}
import ./measurement { Kind }

pub data DataSheet {
  name: Text = "",
  kind: Kind = :force,
  low: Text = "0",
  high: Text = "",
  percent_of_reading: Text = "",
  percent_of_scale: Text = "",
  fixed_error: Text = "",
  terms: Terms = :buy,
  cost: Text = "",
}

pub table Mistake | advice: Str {
  name            | "Give the instrument a name."
  range           | "Enter both ends of the range, as numbers within a billion of zero."
  backward_range  | "The top of the range has to be above the bottom."
  percent         | "Each percentage has to be a number from 0 to 100, or blank."
  fixed_error     | "The fixed error has to be a number from 0 to a billion, or blank."
  no_accuracy     | "Enter at least one part of the accuracy, since no instrument is perfect."
  cost            | "Enter a cost from 0 to 100,000,000, with at most two decimals. A free loan costs 0."
}

pub fn DataSheet.of(offered: Instrument) -> DataSheet {
  DataSheet {
    name: offered.name,
    kind: offered.kind,
    low: offered.low.without_exponent(),
    high: offered.high.without_exponent(),
    percent_of_reading: blank_if_zero(offered.percent_of_reading),
    percent_of_scale: blank_if_zero(offered.percent_of_scale),
    fixed_error: blank_if_zero(offered.fixed_error),
    terms: offered.terms,
    cost: "{offered.cost}",
  }
}

pub fn DataSheet.instrument(self, id: Int) -> Instrument {
  claim if succeeds { result.has_some_error() }

  name = Name.of(@name.trim()) else fail Mistake.name
  (low, high) = @range()
  unpriced = Instrument {
    id,
    name,
    kind: @kind,
    low,
    high,
    percent_of_reading: read_percent(@percent_of_reading) else fail Mistake.percent,
    percent_of_scale: read_percent(@percent_of_scale) else fail Mistake.percent,
    fixed_error: read_offset(@fixed_error) else fail Mistake.fixed_error,
    terms: @terms,
    cost: 0,
  }

  // Mistakes are named in the form's order, and the cost comes last.
  if unpriced.is_perfect() { fail Mistake.no_accuracy }
  Instrument { ..unpriced, cost: read_price(@cost) else fail Mistake.cost }
}

fn DataSheet.range(self) -> (RangeEnd, RangeEnd) {
  low = read_range_end(@low) else fail Mistake.range
  high = read_range_end(@high) else fail Mistake.range
  if high <= low { fail Mistake.backward_range }
  (low, high)
}

// This is none until the range is valid, whatever else has been typed.
pub fn DataSheet.full_scale(self) -> F64? {
  (low, high) = @range() catch _ { return none }
  full_scale(low, high)
}

fn blank_if_zero(number: F64) -> Text {
  if number == 0.0 { "" } else { number.without_exponent() }
}

fn zero_if_blank(text: Str) -> F64? {
  if text.is_blank() { 0.0 } else { text.trim().to_float() }
}

fn read_range_end(text: Str) -> RangeEnd? { RangeEnd.of(try text.trim().to_float()) }

fn read_percent(text: Str) -> Percent? { Percent.of(try zero_if_blank(text)) }

fn read_offset(text: Str) -> Offset? { Offset.of(try zero_if_blank(text)) }

fn read_price(text: Str) -> Price? { Price.of(try Dollars.read(text.trim())) }
