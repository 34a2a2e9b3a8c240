// Every instrument of the right kind for a measurement, and why each was or wasn't chosen.
import ./allowances { allowance }
import ./instrument { Instrument }
import ./measurement { Measurement }
import ./plan { Line, Plan }
import ./setup { Setup, is_in_range }
import ./split { Split, whole }

pub type Standing =
  | chosen
  | also_meets
  | needs_share(Int)
  | beaten_by(Instrument)  // This is chosen instead, as soon as the share is enough.
  | too_coarse             // No share that the slider can reach would be enough.
  | out_of_range
  | unavailable

pub data Option { instrument: Instrument, standing: Standing }

// The cheapest come first. `slid_from` is the split that the measurement's slider starts from.
pub fn options(setup: Setup, line: Line, slid_from: Split) -> List<Option> {
  // A share is offered for an instrument only if the budget would then choose that very one.
  claim every option in result {
    if option.standing is :needs_share(share)
        and slid_from.moved(Int(line.measurement), share) returns moved
        and Plan(setup, moved) returns made {
      made.lines[Int(line.measurement)].choice?.id == option.instrument.id
    }
  }

  setup.instruments
    .filter(it => it.kind == line.measurement.kind)
    .sorted_by(it => it.cost)
    .map(it => Option { instrument: it, standing: standing(setup, line, slid_from, it) })
}

fn standing(setup: Setup, line: Line, slid_from: Split, offered: Instrument) -> Standing {
  measurement = line.measurement
  if not offered.is_available { return :unavailable }
  if not offered.covers(setup.readings.reading(measurement)) { return :out_of_range }
  if line.choice?.id == offered.id { return :chosen }
  error = setup.error(offered, measurement)
  if error <= line.allowance { return :also_meets }

  part = Int(measurement)
  needed = (whole + 1).partition_point(share => {
    allowance(setup.allowed(), slid_from.moved(part, share).shares, setup.sources, part) < error
  })

  if needed > whole { return :too_coarse }

  // A larger share would only let in more rivals.
  winner =
    chosen_at(setup, slid_from, measurement, needed) else panic("that share is enough for one")
  if winner.id == offered.id { :needs_share(needed) } else { :beaten_by(winner) }
}

// The instrument that's chosen once a measurement's slider has been moved to a share.
pub fn chosen_at(
  setup: Setup,
  slid_from: Split,
  measurement: Measurement,
  share: Int,
) -> Instrument? {
  Plan(setup, slid_from.moved(Int(measurement), share)).lines[Int(measurement)].choice
}

pub table Shortfall | label: Str {
  out_of_range      | "None is in range"
  unavailable       | "None in range is available"
  too_coarse        | "None is good enough"
}

// Why no instrument was chosen for a measurement.
pub fn shortfall(setup: Setup, measurement: Measurement) -> Shortfall {
  spec in_range = setup.instruments.filter(
    it => it.kind == measurement.kind and is_in_range(it, measurement, setup.readings)
  )
  claim (result == :out_of_range) == in_range.is_empty()
  claim (result == :too_coarse) == any it in in_range { it.is_available }

  if setup.is_readable(measurement) { return :too_coarse }
  reading = setup.readings.reading(measurement)
  is_covered = setup.instruments.any(it => it.kind == measurement.kind and it.covers(reading))
  if is_covered { :unavailable } else { :out_of_range }
}
