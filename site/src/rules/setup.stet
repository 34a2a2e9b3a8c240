// What's to be measured and what there is to measure it with, and the choice of one instrument.
import json { Json }
import ./combining { Sources, are_linked }
import ./instrument { Instrument }
import ./measurement { Measurement }
import ./ppm { Ppm, fraction_of, ppm_per_unit, ppm_rounded_down, ppm_rounded_up }
import ./readings { Readings }

pub data Setup { readings: Readings, sources: Sources, instruments: List<Instrument> }

pub Setup is Json

pub fn Setup.instrument(self, id: Int) -> Instrument? {
  claim match result {
    some(found) => found.id == id and @instruments.has(found)
    none => every it in @instruments { it.id != id }
  }

  @instruments.first_where(it => it.id == id)
}

// Chord and span are the only two readings that one instrument can take. Given a kit's ids for
// them, this is that instrument, if their errors haven't been marked as having a common source.
pub fn Setup.unmarked_sharing(self, chord_id: Int?, span_id: Int?) -> Instrument? {
  spec source = @sources[Int(Measurement.chord)]
  spec is_marked = source != :independent and source == @sources[Int(Measurement.span)]
  claim if result is some(shared) {
    @instruments.has(shared) and chord_id == shared.id and span_id == shared.id
  }

  claim (result is not none)
    == (not is_marked
      and chord_id is some(id)
      and span_id == id
      and @instrument(id)?.kind == :length)

  if chord_id != span_id or are_linked(@sources, Int(Measurement.chord), Int(Measurement.span)) {
    return none
  }

  // A saved kit's instrument may have gone, or have come to measure something else.
  shared = try @instrument(try chord_id)
  if shared.kind == :length { shared } else { none }
}

pub fn Setup.allowed(self) -> Ppm {
  claim result <= ppm_per_unit and -1e-5 <= @readings.allowed_error() * 1e6 - F64(result) <= 1.0

  ppm_rounded_down(@readings.allowed_error())
}

// Errors add as squares, so this is what a kit's are held to. Claims multiply it out themselves, so
// that a slip here can't change them too.
pub fn Setup.allowed_square(self) -> Int {
  claim result == @allowed() * @allowed()

  ppm = @allowed()
  ppm * ppm
}

// What a share is a fraction of. Wings with the same drag allow no error at all, so 1 stands in, to
// have something to divide by. An error of zero then takes no share, and any other takes it all.
pub fn Setup.square_to_share(self) -> Int {
  claim result == max(@allowed() * @allowed(), 1)

  max(@allowed_square(), 1)
}

// Whether an instrument is on offer and can take a reading at all, however roughly.
pub fn Setup.can_read(self, instrument: Instrument, measurement: Measurement) -> Bool {
  instrument.kind == measurement.kind
    and instrument.is_available
    and instrument.covers(@readings.reading(measurement))
}

// Whether some share could ever be met, as far as the instruments' ranges go.
pub fn Setup.is_readable(self, measurement: Measurement) -> Bool {
  @instruments.any(it => @can_read(it, measurement))
}

pub fn Setup.error(self, instrument: Instrument, measurement: Measurement) -> Ppm {
  instrument.error(@readings.reading(measurement))
}

// An allowance in the reading's own unit. The more a reading affects the answer, the tighter it is.
pub fn Setup.tolerance(self, measurement: Measurement, allowance: Int) -> F64 {
  fraction_of(allowance) / @readings.reading(measurement).effect_per_unit
}

pub fn Setup.uncertainty(self, instrument: Instrument, measurement: Measurement) -> F64 {
  instrument.uncertainty(@readings.reading(measurement).lowest)
}

// The choice goes by errors in the answer, but a person compares the instrument's ± with the limit
// in the reading's own unit. The two agree, except within a thousandth of a ppm of a tie.
pub proof fn the_shown_limit_decides(
  setup: Setup,
  instrument: Instrument,
  measurement: Measurement,
  allowance: Ppm,
) {
  require allowance <= ppm_per_unit

  spec excess = (
    setup.uncertainty(instrument, measurement) - setup.tolerance(measurement, allowance)
  ) * setup.readings.reading(measurement).effect_per_unit
  claim if setup.error(instrument, measurement) <= allowance {
    excess <= 1e-9
  } else {
    excess >= -1e-9
  }

  reading = setup.readings.reading(measurement)
  rounding_decides(instrument.uncertainty(reading.lowest), reading.effect_per_unit, allowance)
}

proof fn rounding_decides(uncertainty: F64, effect: F64, allowance: Ppm) {
  require 0.0 <= uncertainty <= 1e10, 1e-7 <= effect <= 1e5, allowance <= ppm_per_unit

  spec excess = (uncertainty - fraction_of(allowance) / effect) * effect
  claim if ppm_rounded_up(uncertainty * effect) <= allowance {
    excess <= 1e-9
  } else {
    excess >= -1e-9
  }

  (error, limit) = (uncertainty * effect, fraction_of(allowance))
  prove 0.0 <= limit <= 1.0 and (limit * 1e6 - F64(allowance)).abs() <= 1e-8
  if error <= 10.0 { prove (excess - (error - limit)).abs() <= 1e-12 } else { prove excess >= 0.0 }
}

// This goes by the readings as they were entered, and shares no code with the choosing.
pub spec fn is_in_range(
  instrument: Instrument,
  measurement: Measurement,
  entered: Readings,
) -> Bool {
  (low, high) = (instrument.low, instrument.high)
  match measurement {
    :drag => low <= entered.drag_a <= high and low <= entered.drag_b <= high
    :dynamic_pressure => low <= entered.dynamic_pressure <= high
    :air_pressure => low <= entered.air_pressure <= high
    :temperature => low <= entered.temperature <= high
    :chord => low <= entered.chord <= high
    :span => low <= entered.span <= high
  }
}

pub spec fn meets(
  setup: Setup,
  instrument: Instrument,
  measurement: Measurement,
  allowance: Int,
) -> Bool {
  instrument.kind == measurement.kind
    and instrument.is_available
    and is_in_range(instrument, measurement, setup.readings)
    and setup.error(instrument, measurement) <= allowance
}

// The choice is one of the instruments that meet the allowance, and none of those costs less.
// There's no choice only if none of them meets it.
pub spec fn is_right_choice(
  setup: Setup,
  measurement: Measurement,
  allowance: Int,
  choice: Instrument?,
) -> Bool {
  match choice {
    some(chosen) => setup.instruments.has(chosen)
      and meets(setup, chosen, measurement, allowance)
      and every other in setup.instruments {
        if meets(setup, other, measurement, allowance) { chosen.cost <= other.cost }
      }
    none => every other in setup.instruments { not meets(setup, other, measurement, allowance) }
  }
}

// Of two that cost the same, the more accurate is preferred, and then the one that's listed first.
pub spec fn is_preferred(
  setup: Setup,
  measurement: Measurement,
  allowance: Int,
  chosen: Instrument,
) -> Bool {
  meets(setup, chosen, measurement, allowance) and any at in 0..setup.instruments.size {
    identical(setup.instruments[at], chosen) and every i, other in setup.instruments {
      if meets(setup, other, measurement, allowance) {
        (chosen.cost, setup.error(chosen, measurement), at)
          <= (other.cost, setup.error(other, measurement), i)
      }
    }
  }
}

pub fn Setup.cheapest(self, measurement: Measurement, allowance: Int) -> Instrument? {
  claim is_right_choice(self, measurement, allowance, result)
  claim if result is some(chosen) { is_preferred(self, measurement, allowance, chosen) }

  good_enough =
    @instruments.filter(it => @can_read(it, measurement) and @error(it, measurement) <= allowance)
  good_enough.min_by(it => (it.cost, @error(it, measurement)))
}
