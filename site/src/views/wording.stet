// How numbers and lists are written on the page.
import ../rules/instrument { Dollars, Instrument }
import ../rules/measurement { Measurement }
import ../rules/plan { Line }
import ../rules/setup { Setup }
import ../rules/tenths { Tenths }

// A number to so many significant figures, though it never rounds away whole units.
pub fn figures(number: F64, count: Int = 3) -> Text {
  if number == 0.0 { return "0" }

  // The margin counts a number such as 0.99996 as the 1.00 that it's about to be rounded to.
  margin = 1.0 + 0.5 * F64(10).powi(-count)
  magnitude = (number.abs() * margin).log10().floor().to_int_clamped(-12, 12)
  number.to_fixed(max(count - 1 - magnitude, 0))
}

expect [0.013464, 5.477, 0.99996, 12_345.6, 0.0].map(it => figures(it))
  == ["0.0135", "5.48", "1.00", "12346", "0"]

// The fewest figures, from three to six, at which none of the misses would show as the limit does.
pub fn figures_to_tell(limit: F64, misses: [F64]) -> Int {
  for count in 3..6 {
    // These are compared as numbers, since 10.00 looks the same as 10.0.
    shown = figures(limit, count).to_float()
    if misses.all(it => figures(it, count).to_float() != shown) { return count }
  }

  6
}

expect figures_to_tell(2.0, []) == 3
expect figures_to_tell(1.9996, [2.5, 2.0, 2.001]) == 5
expect figures_to_tell(9.995001, [10.0]) == 4
expect figures_to_tell(1234.6, [1234.9]) == 5

// How many figures every ± has in a measurement's row, and in its list of instruments.
pub fn row_figures(setup: Setup, line: Line) -> Int {
  measurement = line.measurement
  too_coarse = setup.instruments.filter(
    it => setup.can_read(it, measurement) and setup.error(it, measurement) > line.allowance
  )

  figures_to_tell(
    setup.tolerance(measurement, line.allowance),
    too_coarse.map(it => setup.uncertainty(it, measurement)),
  )
}

// A number as it was entered.
pub fn plain(number: F64) -> Text { number.without_exponent() }

expect (plain(540.0), plain(0.0001), plain(-1.5)) == ("540", "0.0001", "-1.5")

pub fn percent(fraction: F64, count: Int = 3) -> Text { "{figures(fraction * 100.0, count)}%" }

// A share, which is counted in tenths of a percent.
pub fn tenths(count: Int) -> Text { "{count / 10}.{count % 10}" }

pub fn speed_text(speed: Tenths) -> Text { speed.meters_per_second().to_fixed(1) }

expect (speed_text(1), speed_text(300)) == ("0.1", "30.0")

pub fn money(amount: Dollars) -> Text {
  (dollars, cents) = (amount.units / 100, amount.units % 100)
  if cents == 0 {
    "${dollars.with_commas()}"
  } else {
    "${dollars.with_commas()}.{cents.zero_pad(2)}"
  }
}

expect (money(1450), money(0.05)) == ("$1,450", "$0.05")

pub fn plus_minus(amount: F64, measurement: Measurement, count: Int) -> Text {
  "±{figures(amount, count)} {measurement.unit()}"
}

pub fn range_text(offered: Instrument) -> Text {
  "{plain(offered.low)} to {plain(offered.high)} {offered.kind.unit}"
}

pub fn accuracy_text(offered: Instrument) -> Text {
  parts = [
    (offered.percent_of_reading, "% of reading"),
    (offered.percent_of_scale, "% of scale"),
    (offered.fixed_error, " {offered.kind.unit}"),
  ]

  given = parts.filter(part => part.0 > 0.0).map(((amount, of)) => "{plain(amount)}{of}")
  if given.is_empty() { "Exact" } else { "±{given.join(" + ")}" }
}

pub fn marked_name(offered: Instrument) -> Text {
  if offered.is_available { offered.name } else { "{offered.name} (not available)" }
}

pub fn price_tag(offered: Instrument) -> Text {
  if offered.terms == :borrow and offered.cost == 0 { return "Borrow free" }
  "{offered.terms.label} for {money(offered.cost)}"
}

// The measurements' names, for the middle of a sentence.
pub fn listed(measurements: [Measurement]) -> Text {
  names = measurements.map(it => it.label.lower_ascii())
  if names.size < 2 { return names.join("") }
  "{names[..names.size - 1].join(", ")} and {names[names.size - 1]}"
}

expect listed([:drag, :chord, :span]) == "drag force, chord and span"

pub const full_scale_meaning = "Full scale is the end of the range that's further from zero"
pub const whole_width_advice = "If a data sheet gives a percentage of the range's whole width, work that out and enter it under Fixed."
