// Everything that the page saves.
import json { Json }
import ./example { example_setup, example_split }
import ./instrument { Instrument }
import ./setup { Setup }
import ./split { Split }

pub data Study { setup: Setup, split: Split }

pub Study is Json

pub fn example_study() -> Study { Study { setup: example_setup(), split: example_split() } }

pub fn Study.unused_instrument_id(self) -> Int { unused_id(@setup.instruments.map(it => it.id)) }

// Replaces the instrument that has this one's id, or adds it if there's none.
pub fn Study.put_instrument(edit self, take offered: Instrument) {
  match @setup.instruments.find_where(it => it.id == offered.id) {
    some(at) => @setup.instruments[at] = offered
    none => @setup.instruments.push(offered)
  }
}

fn unused_id(taken: [Int]) -> Int {
  claim not taken.has(result)

  var id = 1
  while taken.has(id) { id += 1 }
  id
}
