import random
import ./combining { Source }
import ./example { example_setup, example_split }
import ./measurement { Kind }

fn least_cost(setup: Setup, start: Split) -> Dollars? {
  Plan(setup, try cheapest_split(setup, start)).cost()
}

// These costs come from a separate calculation, which tries every kit with its shares rounded up
// to tenths.
test "the example's cheapest kit depends on the reserve and the locks" {
  var start = example_split()
  expect least_cost(example_setup(), start) == 565
  start.set_locked(1, true)
  expect least_cost(example_setup(), start) == 625
  expect cheapest_split(example_setup(), start)?.shares[1] == 300
  expect least_cost(example_setup(), Split([300, 300, 40, 60, 170, 130, 0])) == 385
}

test "a split that can't be beaten is left alone" {
  best = cheapest_split(example_setup(), example_split()) else panic("there's no split")
  expect cheapest_split(example_setup(), best) == best
}

test "there's no split if one reading is outside every range" {
  var setup = example_setup()
  setup.readings.span = 5000.0
  expect cheapest_split(setup, example_split()) is none
}

fn shuffled_setup(seed: u32) -> Setup {
  var rng = random.new(seed), setup = example_setup()
  setup.readings.drag_a = 1.49 + rng.float() * 0.08
  setup.sources = List.filled_by(6, _ => Source.all[rng.below(4)])
  for edit offered in setup.instruments { offered.cost = Dollars.units(rng.below(20) * 5000) }
  setup
}

test "no split that sliders reach is cheaper" (seed: u32) {
  setup = shuffled_setup(seed)
  least = least_cost(setup, example_split())
  var rng = random.new(seed), tried = example_split()
  for _ in 0..60 {
    tried = tried.moved(rng.below(6), rng.below(500))
    if Plan(setup, tried).cost() is some(cost) { expect least is some(found) and found <= cost }
  }
}

// Each instrument is dearer and better than the last, so none of them can be ruled out at the
// start.
fn long_catalog(per_kind: Int) -> List<Instrument> {
  Kind.all.flat_map(kind => List.filled_by(per_kind, i => Instrument {
    id: Int(kind) * per_kind + i,
    name: "Model {i}",
    kind,
    low: 0.0,
    high: 1000.0,
    percent_of_reading: (if kind == :temperature {
      100.0
    } else if kind == :absolute_pressure {
      20.0
    } else {
      2.0
    }) / (1.0 + F64(i) * 8.0 / F64(per_kind)),
    cost: Dollars.units(i * 10_000 + Int(kind) * 700),
  }))
}

test "a long catalog is searched" {
  setup = Setup { ..example_setup(), instruments: long_catalog(20) }
  expect least_cost(setup, example_split()) is not none
}

// For measurements that all have one source and 95% between them, a kit fits if each error's part
// of the one limit, rounded up to a tenth of a percent, leaves the total within that.
fn least_cost_with_one_source(setup: Setup, taken: [Instrument]) -> Dollars? {
  limit = (setup.allowed() * setup.allowed() * 950 / 1000).isqrt()
  var needed = 0
  for i, it in taken {
    needed += (setup.error(it, Measurement.all[i]) * 950).ceil_div(limit)
  }

  if needed > 950 { return none }
  next = Measurement.all.get(taken.size) else return total_cost(taken)
  setup.instruments
    .filter(it => setup.can_read(it, next))
    .filter_map(it => least_cost_with_one_source(setup, taken + [it]))
    .min()
}

test "with one source for everything, it matches trying every kit" {
  var setup = example_setup()
  setup.sources = List.filled(6, Source.a)
  setup.readings.drag_a = 1.49 + F64(each(0..200)) * 0.0005
  expect least_cost(setup, example_split()) == least_cost_with_one_source(setup, [])
}
