import random
import ./combining { Source }
import ./example { example_setup, example_split }
import ./measurement { Kind }
import ./split { reserve }

fn least_cost(setup: Setup, start: Split) -> Dollars? {
  Plan(setup, try cheapest_split(setup, start)).cost()
}

// These costs come from a separate calculation, which tries every kit with its shares rounded up
// to tenths.
test "the example's cheapest kit depends on the reserve and the locks" {
  var start = example_split()
  expect least_cost(example_setup(), start) == 565
  start.set_locked(1, true)
  expect least_cost(example_setup(), start) == 625
  expect cheapest_split(example_setup(), start)?.shares[1] == 300
  expect least_cost(example_setup(), Split([300, 300, 40, 60, 170, 130, 0])) == 385
}

test "a split that can't be beaten is left alone" {
  best = cheapest_split(example_setup(), example_split()) else panic("there's no split")
  expect cheapest_split(example_setup(), best) == best
}

test "there's no split if one reading is outside every range" {
  var setup = example_setup()
  setup.readings.span = 5000.0
  expect cheapest_split(setup, example_split()) is none
}

fn shuffled_setup(seed: u32) -> Setup {
  var rng = random.new(seed), setup = example_setup()
  setup.readings.drag_a = 1.49 + rng.float() * 0.08
  setup.sources = List.filled_by(6, _ => Source.all[rng.below(4)])
  for edit offered in setup.instruments { offered.cost = Dollars.units(rng.below(20) * 5000) }
  setup
}

test "no split that sliders reach is cheaper" (seed: u32) {
  setup = shuffled_setup(seed)
  least = least_cost(setup, example_split())
  var rng = random.new(seed), tried = example_split()
  for _ in 0..60 {
    tried = tried.moved(rng.below(6), rng.below(500))
    if Plan(setup, tried).cost() is some(cost) { expect least is some(found) and found <= cost }
  }
}

// Each instrument is dearer and better than the last, so none of them can be ruled out at the
// start.
fn long_catalog(per_kind: Int) -> List<Instrument> {
  Kind.all.flat_map(kind => List.filled_by(per_kind, i => Instrument {
    id: Int(kind) * per_kind + i,
    name: "Model {i}",
    kind,
    low: 0.0,
    high: 1000.0,
    percent_of_reading: (if kind == :temperature {
      100.0
    } else if kind == :absolute_pressure {
      20.0
    } else {
      2.0
    }) / (1.0 + F64(i) * 8.0 / F64(per_kind)),
    cost: Dollars.units(i * 10_000 + Int(kind) * 700),
  }))
}

test "a long catalog is searched" {
  setup = Setup { ..example_setup(), instruments: long_catalog(20) }
  expect least_cost(setup, example_split()) is not none
}

// For measurements that all have one source and 95% between them, a kit fits if each error's part
// of the one limit, rounded up to a tenth of a percent, leaves the total within that.
fn least_cost_with_one_source(setup: Setup, taken: [Instrument]) -> Dollars? {
  limit = (setup.allowed() * setup.allowed() * 950 / 1000).isqrt()
  var needed = 0
  for i, it in taken {
    needed += (setup.error(it, Measurement.all[i]) * 950).ceil_div(limit)
  }

  if needed > 950 { return none }
  next = Measurement.all.get(taken.size) else return total_cost(taken)
  setup.instruments
    .filter(it => setup.can_read(it, next))
    .filter_map(it => least_cost_with_one_source(setup, taken + [it]))
    .min()
}

test "with one source for everything, it matches trying every kit" {
  var setup = example_setup()
  setup.sources = List.filled(6, Source.a)
  setup.readings.drag_a = 1.49 + F64(each(0..200)) * 0.0005
  expect least_cost(setup, example_split()) == least_cost_with_one_source(setup, [])
}

// Every way to divide `total` among `count` shares.
fn divisions(total: Int, count: Int) -> List<List<Int>> {
  if count == 1 { return [[total]] }
  var found = List<List<Int>>()
  for first in 0..=total {
    for rest in divisions(total - first, count - 1) { found.push([first] + rest) }
  }

  found
}

// Every split that has the same reserve and locked shares.
fn rival_splits(start: Split) -> List<Split> {
  free = [0, 1, 2, 3, 4, 5].filter(part => not start.locked[part])
  if free.is_empty() { return [start] }
  divisions(free.sum(part => start.shares[part]), free.size).map(division => {
    var shares = start.shares
    for i, part in free { shares[part] = division[i] }
    Split(shares)
  })
}

// The more shares are free, the less they have between them, so that there are at most 330 rivals.
fn drawn_start(edit rng: random.Rng) -> Split {
  locked = List.filled_by(6, _ => rng.below(2) == 0)
  free_count = locked.count(it => not it)
  var shares = List.filled_by(6, part => if locked[part] { rng.below(100) } else { 0 })
  if locked.find(false) is some(first) {
    shares[first] = 1 + rng.below([0, 400, 300, 24, 10, 7, 5][free_count])
  }

  var start = Split(shares + [whole - shares.sum()])
  for part, is_locked in locked { start.set_locked(part, is_locked) }
  start.set_locked(reserve, rng.below(2) == 0)
  start
}

// Each instrument only just meets its limit in some rival, so the best kit has little room to
// spare.
fn drawn_setup(edit rng: random.Rng, rivals: [Split]) -> Setup {
  var setup = Setup { ..example_setup(), instruments: [] }
  setup.readings.drag_a = 1.476 + rng.float() * 0.1
  setup.readings.span = 300.0 + F64(rng.below(3)) * 100.0
  source_count = 1 + rng.below(4)
  setup.sources = List.filled_by(6, _ => Source.all[3 - rng.below(source_count)])
  for _ in 0..3 {
    limits = Plan(setup, rivals[rng.below(rivals.size)]).lines
    for line in limits {
      setup.instruments.push(Instrument {
        id: setup.instruments.size,
        name: "Model",
        kind: line.measurement.kind,
        low: 0.0,
        high: if line.measurement == :chord and rng.below(2) == 0 { 350.0 } else { 1000.0 },
        fixed_error: setup.tolerance(line.measurement, line.allowance),
        cost: Dollars.units(rng.below(8) * 5000),
      })
    }
  }

  setup
}

fn expect_cheapest(seed: u32) {
  var rng = random.new(seed)
  start = drawn_start(edit rng)
  rivals = rival_splits(start)
  setup = drawn_setup(edit rng, rivals)
  expect least_cost(setup, start) == rivals.filter_map(it => Plan(setup, it).cost()).min()
}

test "with any locks and sources, it matches trying every split" (seed: u32) {
  expect_cheapest(seed)
}

// An earlier search missed the cheapest split in each of these, and found none at all for 312.
test "it matches trying every split where spare allowance is hard to place" {
  expect_cheapest(each(214, 232, 312, 476, 596, 705, 1067, 2_501_674_842))
}

test "the example's cheapest kit is found when locked measurements share a source with free ones" {
  var setup = example_setup(), start = example_split()
  setup.readings.drag_a = 1.545
  setup.sources = [:a, :b, :a, :a, :a, :independent]
  for part in 1..=3 { start.set_locked(part, true) }

  // An earlier search called a $490 kit the cheapest.
  expect least_cost(setup, start) == 385
}
