// An instrument that the group could buy or borrow, as its data sheet describes it.
import json { Json }
import ./measurement { Kind }
import ./ppm { Ppm, ppm_rounded_up }
import ./readings { Reading }

pub type Dollars = Decimal(2)

pub type Name = Text where not it.is_blank(), "can't be blank"
pub type Price = Dollars where 0 <= it <= 100_000_000
pub type RangeEnd = F64 where -1e9 <= it <= 1e9
pub type Percent = F64 where 0.0 <= it <= 100.0
pub type Offset = F64 where 0.0 <= it <= 1e9

pub table Terms | label: Str {
  buy           | "Buy"
  borrow        | "Borrow"
}

// The range and the fixed error are in the unit of the instrument's kind.
pub data Instrument {
  key id: Int,
  name: Name,
  kind: Kind,
  low: RangeEnd,
  high: RangeEnd,
  percent_of_reading: Percent = 0.0,
  percent_of_scale: Percent = 0.0,
  fixed_error: Offset = 0.0,
  terms: Terms = :buy,
  cost: Price,
  is_available: Bool = true,
} where low < high, "must have a range that runs upward"

pub Instrument is Json

// Every instrument that's entered or opened has to have this. It isn't a rule of the type, since a
// study that the browser has already saved may lack it.
pub spec fn Instrument.has_some_error(self) -> Bool {
  @percent_of_reading > 0.0 or @percent_of_scale > 0.0 or @fixed_error > 0.0
}

// Whether its data sheet gives it no error at all.
pub fn Instrument.is_perfect(self) -> Bool {
  claim result == not @has_some_error()

  @percent_of_reading + @percent_of_scale + @fixed_error == 0.0
}

pub fn Instrument.covers(self, reading: Reading) -> Bool {
  @low <= reading.lowest and reading.highest <= @high
}

// The size of the end of a range that's further from zero, and not the range's whole width.
pub fn full_scale(low: RangeEnd, high: RangeEnd) -> F64 { max(low.abs(), high.abs()) }

// How far off it may be, in its own unit.
pub fn Instrument.uncertainty(self, value: F64) -> F64 {
  scale = full_scale(@low, @high)
  (@percent_of_reading * value.abs() + @percent_of_scale * scale) / 100.0 + @fixed_error
}

// The fraction by which it could put the answer off.
pub fn Instrument.effect(self, reading: Reading) -> F64 {
  @uncertainty(reading.lowest) * reading.effect_per_unit
}

// The error that it would cause in the answer.
pub fn Instrument.error(self, reading: Reading) -> Ppm { ppm_rounded_up(@effect(reading)) }

pub spec fn has_distinct_ids(instruments: [Instrument]) -> Bool {
  every later in 0..instruments.size {
    every earlier in 0..later { instruments[earlier].id != instruments[later].id }
  }
}

// This is the rule for a kit's cost: an instrument that takes two of the readings is paid for once.
pub spec fn cents_for(instruments: [Instrument]) -> Int {
  claim result >= 0

  last = instruments.last() else return 0
  earlier = instruments[..instruments.size - 1]
  is_paid_for = any it in earlier { it.id == last.id }
  cents_for(earlier) + if is_paid_for { 0 } else { last.cost.units }
}

pub proof fn more_cost_more(first: [Instrument], all: [Instrument]) {
  require first.size <= all.size, every i, it in first { it == all[i] }

  claim cents_for(first) <= cents_for(all)
  claim if first.size == all.size { cents_for(first) == cents_for(all) }

  if first.size < all.size {
    more_cost_more(first, all[..all.size - 1])
  } else if first.size > 0 {
    more_cost_more(first[..first.size - 1], all[..all.size - 1])
  }
}

// Each instrument once, where it first appears.
pub fn distinct(instruments: [Instrument]) -> List<Instrument> {
  claim result.sum(it => it.cost.units) == cents_for(instruments)

  var found = List<Instrument>()
  for at, instrument in instruments {
    invariant every it in found { instruments[..at].has(it) }

    if not found.any(it => it.id == instrument.id) { found.push(instrument) }
  }

  found
}

pub fn total_cost(instruments: [Instrument]) -> Dollars {
  claim result.units == cents_for(instruments)

  distinct(instruments).sum(it => it.cost)
}
