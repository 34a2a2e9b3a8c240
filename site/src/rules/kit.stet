// A plan's instruments, saved under a name.
import json { Json }
import ./instrument { Instrument, Name, has_distinct_ids }
import ./measurement { Measurement, measurement_count }
import ./plan { Plan }
import ./setup { Setup }
import ./speeds { Lineup }
import ./split { Split }

// A kit has only its instruments' ids, so that it follows any correction to their data sheets. It
// has no split if it was found for the test speeds.
pub data Kit { key id: Int, name: Name, instrument_ids: List<Int>, split: Split? }
  where instrument_ids.size == measurement_count

pub Kit is Json

// There's no kit unless every measurement has an instrument.
pub fn Kit.chosen_by(setup: Setup, split: Split, id: Int, name: Name) -> Kit? {
  claim if Plan(setup, split) returns made {
    match result {
      some(saved) => (saved.id, saved.name, saved.split) == (id, name, some(split))
        and every i, line in made.lines { line.choice?.id == saved.instrument_ids[i] }
      none => not made.is_whole()
    }
  }

  instrument_ids = Plan(setup, split).chosen().map(it => it.id)
  if instrument_ids.size != measurement_count { return none }
  Kit { id, name, instrument_ids, split }
}

// This is none if one of the instruments has been removed, or now measures something else.
pub fn Kit.lineup(self, setup: Setup) -> Lineup? {
  claim (result is not none)
    == every i, id in @instrument_ids { setup.instrument(id)?.kind == Measurement.all[i].kind }
  claim if result is some(found) {
    every i, id in @instrument_ids { setup.instrument(id) == found[i] }
  }

  Lineup.of(Measurement.all.filter_map(measurement => {
    found = setup.instrument(@instrument_ids[Int(measurement)])
    if found?.kind == measurement.kind { found } else { none }
  }))
}

// Until something is edited, a saved kit gives each measurement the very instrument that was
// chosen.
pub proof fn a_kit_has_what_was_chosen(setup: Setup, split: Split, id: Int, name: Name) {
  require has_distinct_ids(setup.instruments)

  claim if Plan(setup, split) returns made
      and Kit.chosen_by(setup, split, id, name) returns some(saved)
      and saved.lineup(setup) returns lined_up {
    lined_up is some(found) and every i, line in made.lines { line.choice == found[i] }
  }

  if Plan(setup, split) returns made {
    prove every i, line in made.lines {
      if line.choice is some(chosen) {
        setup.instrument(chosen.id) == chosen and chosen.kind == Measurement.all[i].kind
      }
    }
  }
}
