// A plan's instruments, saved under a name.
import json { Json }
import ./instrument { Name }
import ./measurement { Measurement, measurement_count }
import ./plan { Plan }
import ./setup { Setup }
import ./speeds { Lineup }
import ./split { Split }

// A kit has only its instruments' ids, so that it follows any correction to their data sheets.
pub data Kit { key id: Int, name: Name, instrument_ids: List<Int>, split: Split }
  where instrument_ids.size == measurement_count

pub Kit is Json

// There's no kit unless every measurement has an instrument.
pub fn Kit.chosen_by(setup: Setup, split: Split, id: Int, name: Name) -> Kit? {
  instrument_ids = Plan(setup, split).chosen().map(it => it.id)
  if instrument_ids.size != measurement_count { return none }
  Kit { id, name, instrument_ids, split }
}

// This is none if one of the instruments has been removed, or now measures something else.
pub fn Kit.lineup(self, setup: Setup) -> Lineup? {
  Lineup.of(Measurement.all.filter_map(measurement => {
    found = setup.instrument(@instrument_ids[Int(measurement)])
    if found?.kind == measurement.kind { found } else { none }
  }))
}
