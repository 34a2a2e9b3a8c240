// The search for the split whose kit costs least. It only proposes splits, and each one is priced
// by an ordinary Plan, so a mistake here could miss a bargain but couldn't break a rule.
import ./allowances { allowance }
import ./combining { are_errors, contributions }
import ./fitting { Fitting, Window, are_needs }
import ./instrument { Dollars, Instrument, total_cost }
import ./measurement { Measurement, measurement_count }
import ./plan { Plan }
import ./ppm { max_error }
import ./setup { Setup }
import ./split { Split, keeps_what_is_held, part_count, whole }

data Rung { instrument: Instrument, window: Window }
data Found { split: Split, cost: Dollars }

type Search { setup: Setup, start: Split, ladders: List<List<Rung>>, best: Found? }
  claim if @best is some(found) {
    keeps_what_is_held(@start, found.split) and kit_cost(@setup, found.split) == found.cost
  }
  claim if kit_cost(@setup, @start) is some(was) {
    @best is some(found) and (found.cost < was or found.split == @start)
  }

fn kit_cost(setup: Setup, split: Split) -> Dollars? { Plan(setup, split).cost() }

// The reserve and the locked shares stay as they are. If nothing beats `start`, that's the answer,
// and there's none if no split has a whole kit.
pub fn cheapest_split(setup: Setup, start: Split) -> Split? {
  claim if result is some(found) {
    keeps_what_is_held(start, found) and kit_cost(setup, found) is not none
  }

  // The shares only change if that saves money.
  claim if kit_cost(setup, start) is some(was) {
    result is some(found)
      and (found == start or (kit_cost(setup, found) is some(now) and now < was))
  }

  ladders = Measurement.all.map(measurement => ladder(setup, measurement))
  if ladders.any(rungs => rungs.is_empty()) { return none }
  best = kit_cost(setup, start).map(cost => Found { split: start, cost })
  var search = Search { setup, start, ladders, best }
  search.explore([])
  search.best?.split
}

// The instruments that some share would choose: each is dearer and more accurate than the last.
fn ladder(setup: Setup, measurement: Measurement) -> List<Rung> {
  claim if result.is_empty() { setup.cheapest(measurement, max_error) is none }

  var rungs = List<Rung>(), most = max_error
  while most >= 0 and setup.cheapest(measurement, most) is some(chosen) {
    least = setup.error(chosen, measurement)
    rungs.push(Rung { instrument: chosen, window: Window { least, most } })
    most = least - 1
  }

  rungs
}

// Tries every kit that begins with `taken`, unless it's too dear already or couldn't fit even with
// the most accurate instruments for the rest.
fn Search.explore(edit self, taken: [Rung]) {
  claim identical(self, Search { ..old self, best: @best })

  if @has_matched(taken) { return }
  errors: List<Int> = List.filled_by(measurement_count, i => {
    if i < taken.size {
      taken[i].window.least
    } else {
      @ladders[i][@ladders[i].size - 1].window.least
    }
  })

  needed = least_shares(@setup, @start, errors) else return

  if taken.size == measurement_count { return @hand_out_slack(taken, needed) }
  loosest = loosest_allowance(@setup, @start, needed, taken.size)
  for rung in copy @ladders[taken.size] {
    if rung.window.least <= loosest { @explore(taken + [rung]) }
  }
}

// The most that a measurement could be allowed, while the others have what they need.
fn loosest_allowance(setup: Setup, start: Split, needed: [Int], at: Int) -> Int {
  require needed.size == part_count, needed.sum() <= whole, 0 <= at < measurement_count
  require every share in needed { share >= 0 }

  var shares: List<Int> = needed
  if start.is_free(at) { shares[at] += whole - needed.sum() }
  allowance(setup.allowed(), shares, setup.sources, at)
}

// The smallest shares that allow these errors, if they fit in the whole.
fn least_shares(setup: Setup, start: Split, errors: [Int]) -> List<Int>? {
  proved require are_errors(errors)

  claim if result is some(shares) { are_needs(start, shares) }

  allowed = setup.allowed()
  squares = contributions(errors, setup.sources)
  var shares = List.filled_by(part_count, part => {
    if start.is_free(part) {
      squares[part] * whole / max(allowed * allowed, 1)
    } else {
      start.shares[part]
    }
  })

  // Raising one share can tighten another that has its source, so this goes on until all are met.
  while shares.sum() <= whole {
    short = Measurement.all.find_where(it => not is_met(setup, shares, errors, Int(it)))
      else return shares
    if not start.is_free(short) { return none }
    shares[short] += 1
  }

  none
}

// Spare allowance is best spread evenly. But that can tighten a measurement whose partner gets
// some, or tempt one away from an instrument that another has paid for already.
fn Search.hand_out_slack(edit self, taken: [Rung], needed: [Int]) {
  proved require taken.size == measurement_count, are_needs(@start, needed)

  @consider(@start.refilled(needed, _ => true))
  if @has_matched(taken) { return }
  windows = taken.map(rung => rung.window)
  fitting = Fitting(@setup.allowed(), @setup.sources, @start, windows, needed)
  if fitting.split() is some(exact) { @consider(exact) }
}

// Whether the best kit so far costs no more than these instruments.
fn Search.has_matched(self, taken: [Rung]) -> Bool {
  @best is some(found) and found.cost <= total_cost(taken.map(rung => rung.instrument))
}

fn is_met(setup: Setup, shares: [Int], errors: [Int], at: Int) -> Bool {
  require 0 <= at < measurement_count, shares.size == part_count
  require every share in shares { 0 <= share <= whole }

  errors[at] <= allowance(setup.allowed(), shares, setup.sources, at)
}

fn Search.consider(edit self, proposed: Split) {
  proved require keeps_what_is_held(@start, proposed)

  cost = kit_cost(@setup, proposed) else return
  if @best is some(found) and found.cost <= cost { return }
  @best = Found { split: proposed, cost }
}
