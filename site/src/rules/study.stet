// Everything that the page saves.
import json { Json }
import ./cheapest_kit { KitRequest }
import ./covering { Goal }
import ./example { example_kits, example_setup, example_speeds, example_split }
import ./instrument { Instrument, Name, has_distinct_ids }
import ./kit { Kit }
import ./measurement { Measurement }
import ./pins { Pins, are_sound, can_pin, no_pins, without }
import ./plan { Plan }
import ./setup { Setup }
import ./speeds { Lineup }
import ./split { Split, reserve }
import ./test_speeds { TestSpeeds }

pub data Study {
  setup: Setup,
  split: Split,
  kits: List<Kit>,
  test_speeds: TestSpeeds = TestSpeeds {},
  pins: Pins = no_pins,
}
  where are_distinct(setup.instruments.map(it => it.id)) and are_distinct(kits.map(it => it.id)),
    are_sound(pins, setup), "may pin only an instrument that it lists, of the measurement's kind"

pub Study is Json

pub fn example_study() -> Study {
  Study {
    setup: example_setup(),
    split: example_split(),
    kits: example_kits(),
    test_speeds: example_speeds,
  }
}

pub data PerfectInstrument { name: Name }

// A file is held to more than what the browser has saved, which has to open as it always did.
pub fn Study.from_file(text: Str) -> Study {
  claim if succeeds {
    every it in result.setup.instruments { it.has_some_error() }
  }

  // A misspelled field mustn't be skipped, since an accuracy that's missing counts as no error.
  opened = json.decode_strict<Study>(text)
  for it in opened.setup.instruments {
    if it.is_perfect() { fail PerfectInstrument { name: it.name } }
  }

  opened
}

// Keeps the readings, the shares and the test speeds, for a group that wants to list its own
// instruments.
pub fn Study.emptied(self) -> Study {
  Study { ..self, setup: Setup { ..@setup, instruments: [] }, kits: [], pins: no_pins }
}

// There's nothing to search for, or to judge a kit by, until the test speeds can be used.
pub fn Study.kit_request(self) -> KitRequest? {
  claim match @test_speeds.readiness(@setup.readings.top_speed) {
    :ready(speeds) => result is some(asked)
      and identical(asked.goal.setup, @setup)
      and (asked.goal.reserve, asked.goal.speeds, asked.pins)
        == (@split.shares[reserve], speeds, @pins)
    else => result is none
  }

  :ready(speeds) = @test_speeds.readiness(@setup.readings.top_speed) else return none
  KitRequest(Goal { setup: @setup, reserve: @split.shares[reserve], speeds }, @pins)
}

// A removed instrument's id isn't given out again while a kit still has it.
pub fn Study.unused_instrument_id(self) -> Int {
  claim every it in @setup.instruments { it.id != result }
  claim every saved in @kits { not saved.instrument_ids.has(result) }

  unused_id(@setup.instruments.map(it => it.id) + @kits.flat_map(it => it.instrument_ids))
}

// The instrument has been changed or removed since the person saw it.
pub data OutdatedInstrument {}

// Replaces the instrument that has this one's id, or adds it if there's none. `seen` is the version
// that the person started from, and is none for a new instrument.
pub fn Study.put_instrument(edit self, take offered: Instrument, seen: Instrument?) {
  // No data sheet is lost, but for the very one that the person was looking at.
  claim every it in old @setup.instruments { seen == it or @setup.instruments.has(it) }
  claim fails == (old @setup.instrument(offered.id) != seen)
  claim if fails { self == old self } else { @setup.instruments.has(offered) }

  // An instrument loses its pins just when it comes to measure something else.
  claim every i, pin in old @pins {
    is_dropped = succeeds and pin == offered.id and seen?.kind != offered.kind
    @pins[i] == if is_dropped { none } else { pin }
  }

  if @setup.instrument(offered.id) != seen { fail OutdatedInstrument {} }
  if seen?.kind != offered.kind { @pins = without(@pins, offered.id) }
  match @setup.instruments.find_where(it => it.id == offered.id) {
    some(at) => @setup.instruments[at] = offered
    none => @setup.instruments.push(offered)
  }
}

pub fn Study.remove_instrument(edit self, id: Int) {
  claim every i, pin in old @pins {
    @pins[i] == if pin == id { none } else { pin }
  }

  @pins = without(@pins, id)
  @setup.instruments.retain(it => it.id != id)
}

pub fn Study.pinned(self, measurement: Measurement) -> Instrument? {
  @setup.instrument(try @pins[Int(measurement)])
}

// Nothing is pinned if the instrument has gone, as another tab may have removed it.
pub fn Study.set_pin(edit self, measurement: Measurement, pin: Int?) {
  if pin is some(id) and not can_pin(@setup, measurement, id) { return }
  @pins[Int(measurement)] = pin
}

// The saved kit that gives each measurement just these instruments.
pub fn Study.kit_with(self, instruments: [Instrument]) -> Kit? {
  ids = instruments.map(it => it.id)
  @kits.first_where(it => it.instrument_ids == ids)
}

// The budget's kit is whichever the shares choose, and is saved with them. One that was found for
// the test speeds has no shares, and is only good for the request that it answered.
pub type KitToSave = budgets | found(KitRequest, Lineup)

pub type Saving = saved | saved_already | outdated | not_whole

spec fn Study.has_kit_of(self, instruments: [Instrument]) -> Bool {
  any saved in @kits { saved.instrument_ids == instruments.map(it => it.id) }
}

pub fn Study.save_kit(edit self, name: Name, offered: KitToSave) -> Saving {
  // Nothing changes, but that a kit that's saved is added under its name.
  claim identical(self, Study { ..old self, kits: @kits })
  claim if result == :saved {
    @kits.size == old @kits.size + 1
      and @kits[..old @kits.size] == old @kits
      and @kits.last()?.name == name
  } else {
    @kits == old @kits
  }

  claim if offered == :budgets and Plan(@setup, @split) returns made {
    (result == :not_whole) == not made.is_whole()
      and (result == :saved) == (made.is_whole() and not (old self).has_kit_of(made.chosen()))
      and if result == :saved and @kits.last() is some(saved) {
        saved.split == @split
          and every i, line in made.lines { line.choice?.id == saved.instrument_ids[i] }
      }
  }

  claim if offered is :found(request, lineup) and (old self).kit_request() returns asked {
    (result == :saved) == (asked == request and not (old self).has_kit_of(lineup))
      and if result == :saved and @kits.last() is some(saved) {
        saved.split is none and saved.instrument_ids == lineup.map(it => it.id)
      }
  }

  id = unused_id(@kits.map(it => it.id))
  made = match offered {
    :budgets => Kit.chosen_by(@setup, @split, id, name) else return :not_whole
    :found(request, _) if @kit_request() != request => return :outdated
    :found(_, lineup) => Kit { id, name, instrument_ids: lineup.map(it => it.id), split: none }
  }

  if @kits.any(it => it.instrument_ids == made.instrument_ids) { return :saved_already }
  @kits.push(made)
  :saved
}

fn unused_id(taken: [Int]) -> Int {
  claim not taken.has(result)

  var id = 1
  while taken.has(id) { id += 1 }
  id
}

fn are_distinct(ids: [Int]) -> Bool { Set.of(ids).size == ids.size }

pub proof fn a_study_has_distinct_ids(opened: Study) {
  claim has_distinct_ids(opened.setup.instruments)
}
