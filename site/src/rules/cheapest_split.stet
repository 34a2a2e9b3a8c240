// The search for the split whose kit costs least. It goes through the kits that might fit, and
// looks for a split that chooses each. Every split is priced by an ordinary Plan.
import ./allowances { allowance, allowances_suffice, are_shares, favoring_one_loosens_it }
import ./combining { are_errors, contributions }
import ./fitting { Fitting, Window, are_needs, has_at_least, sums_keep_order }
import ./instrument { Dollars, Instrument, cents_for, more_cost_more, total_cost }
import ./measurement { Measurement, measurement_count }
import ./plan { Plan }
import ./ppm { max_error }
import ./setup { Setup, is_preferred, meets }
import ./split { Split, keeps_what_is_held, part_count, whole }

part proofs/cheapest_split

data Rung { instrument: Instrument, window: Window }
data PricedSplit { split: Split, cost: Dollars }

type SplitSearch { setup: Setup, start: Split, ladders: List<List<Rung>>, best: PricedSplit? }
  claim are_ladders(@setup, @start, @ladders)
  claim if @best is some(found) {
    keeps_what_is_held(@start, found.split) and kit_cost(@setup, found.split) == found.cost
  }
  claim if kit_cost(@setup, @start) is some(was) {
    @best is some(found) and (found.cost < was or found.split == @start)
  }

fn kit_cost(setup: Setup, split: Split) -> Dollars? {
  claim if result is not none { is_met_throughout(setup, split) }
  claim is_priced_by_rungs(setup, split, result)

  made = Plan(setup, split)
  cost = made.cost()
  proof rungs_price_a_plan(setup, split, made, cost)
  cost
}

// The reserve and the locked shares stay as they are. If nothing beats `start`, that's the answer,
// and there's none if no split has a whole kit.
pub fn cheapest_split(setup: Setup, start: Split) -> Split? {
  claim if result is some(found) {
    keeps_what_is_held(start, found) and kit_cost(setup, found) is not none
  }

  // The shares only change if that saves money.
  claim if kit_cost(setup, start) is some(was) {
    result is some(found)
      and (found == start or (kit_cost(setup, found) is some(now) and now < was))
  }

  // No split with the same reserve and locked shares has a cheaper kit.
  claim every rival: Split {
    if keeps_what_is_held(start, rival) and kit_cost(setup, rival) is some(cost) {
      result is some(found) and kit_cost(setup, found) is some(least) and least <= cost
    }
  }

  ladders = Measurement.all.map(measurement => ladder(setup, start, measurement))
  if ladders.any(rungs => rungs.is_empty()) { return none }
  best = kit_cost(setup, start).map(cost => PricedSplit { split: start, cost })
  var search = SplitSearch { setup, start, ladders, best }
  search.explore([])
  search.best?.split
}

// What the search found, and the budget that it was for.
pub type SplitAnswer { setup: Setup, start: Split, found: Split? }
  claim if @found is some(found) {
    keeps_what_is_held(@start, found) and kit_cost(@setup, found) is not none
  }
  claim every rival: Split {
    if keeps_what_is_held(@start, rival) and kit_cost(@setup, rival) is some(cost) {
      @found is some(found) and kit_cost(@setup, found) is some(least) and least <= cost
    }
  }

pub fn SplitAnswer.new(take setup: Setup, take start: Split) -> SplitAnswer {
  found = cheapest_split(setup, start)
  SplitAnswer { setup, start, found }
}

pub type SplitOutcome = improved(Split) | already_cheapest | impossible | outdated

// What an answer means for the budget as it is now. This is the only way to get at its split.
pub fn SplitAnswer.outcome(self, setup: Setup, split: Split) -> SplitOutcome {
  claim (result == :outdated) == (setup != @setup or split != @start)
  claim match result {
    :improved(found) => found == @found and found != split
    :already_cheapest => split == @found
    :impossible => @found is none
    :outdated => true
  }

  if setup != @setup or split != @start { return :outdated }
  found = @found else return :impossible
  if found == split { :already_cheapest } else { :improved(found) }
}

// The instruments that some split might choose: each is dearer and more accurate than the last.
// Leaving out the rest matters, since every cheap kit that had one would be tried in vain.
fn ladder(setup: Setup, start: Split, measurement: Measurement) -> List<Rung> {
  claim is_ladder(setup, start, measurement, result)

  var rungs = List<Rung>(), most = max_error
  while most >= 0 and setup.cheapest(measurement, most) is some(chosen) {
    // Every limit above `most` that a split can give has a rung already.
    invariant every rival: Split {
      limit = limit_for(setup, rival, Int(measurement))
      if keeps_what_is_held(start, rival) and limit > most {
        has_rung_for(rungs, limit) and lowest(rungs) <= limit
      }
    }

    least = setup.error(chosen, measurement)
    window = Window { least, most }
    if could_land_in(setup, start, measurement, window) {
      rungs.push(Rung { instrument: chosen, window })
    }

    most = least - 1
  }

  rungs
}

// This is false only if no split gives the measurement an allowance in the window.
fn could_land_in(setup: Setup, start: Split, measurement: Measurement, window: Window) -> Bool {
  claim every rival: Split {
    limit = limit_for(setup, rival, Int(measurement))
    if keeps_what_is_held(start, rival) and window.least <= limit <= window.most { result }
  }

  at = Int(measurement)
  windows = List.filled_by(measurement_count, i => if i == at {
    window
  } else {
    Window { least: 0, most: max_error }
  })

  held =
    List.filled_by(part_count, part => if start.is_free(part) { 0 } else { start.shares[part] })
  proof sums_keep_order(held, start.shares)
  Fitting(setup.allowed(), setup.sources, start, windows, held).could_fit(at)
}

// Tries every kit that begins with `taken`, unless it's too dear already or couldn't fit even with
// the most accurate instruments for the rest.
fn SplitSearch.explore(edit self, taken: [Rung]) {
  proved require are_rungs(@setup, taken)

  claim @improves_on(old self)
  claim @beats_all_with(taken)

  if @has_matched(taken) { return }
  errors: List<Int> = List.filled_by(measurement_count, i => {
    if i < taken.size {
      taken[i].window.least
    } else {
      @ladders[i][@ladders[i].size - 1].window.least
    }
  })

  proof rivals_allow_the_errors(self, taken, errors)
  needed = least_shares(@setup, @start, errors) else return

  if taken.size == measurement_count { return @hand_out_slack(taken, needed) }
  loosest = loosest_allowance(@setup, @start, needed, taken.size)
  for rung in copy @ladders[taken.size] {
    if rung.window.least <= loosest { @explore(taken + [rung]) }
  }

  proof rivals_take_some_rung(self, taken, loosest)
}

// The most that a measurement could be allowed, while the others have what they need.
fn loosest_allowance(setup: Setup, start: Split, needed: [Int], at: Int) -> Int {
  proved require are_needs(start, needed), 0 <= at < measurement_count

  claim every rival: Split {
    if keeps_what_is_held(start, rival) and has_at_least(rival, needed) {
      limit_for(setup, rival, at) <= result
    }
  }

  var shares: List<Int> = needed
  if start.is_free(at) { shares[at] += whole - needed.sum() }
  proof no_rival_is_looser(setup, start, needed, shares, at)
  allowance(setup.allowed(), shares, setup.sources, at)
}

// The smallest shares that allow these errors, if they fit in the whole.
fn least_shares(setup: Setup, start: Split, errors: [Int]) -> List<Int>? {
  proved require are_errors(errors)

  claim if result is some(shares) { are_needs(start, shares) }
  claim every rival: Split {
    if allows(setup, start, rival, errors) {
      result is some(shares) and has_at_least(rival, shares)
    }
  }

  to_share = setup.square_to_share()
  squares = contributions(errors, setup.sources)
  var shares = List.filled_by(part_count, part => {
    if start.is_free(part) { squares[part] * whole / to_share } else { start.shares[part] }
  })

  proof rivals_cover_the_squares(setup, start, errors, squares, shares)

  // Raising one share can tighten another that has its source, so this goes on until all are met.
  while shares.sum() <= whole {
    // A share is only raised if every split that allows these errors has more there.
    invariant is_floor(setup, start, errors, shares)

    short = Measurement.all.find_where(it => not is_met(setup, shares, errors, Int(it)))
      else return shares
    proof rivals_give_it_more(setup, start, errors, shares, short)
    if not start.is_free(short) { return none }
    shares[short] += 1
  }

  proof no_rival_has_so_much(setup, start, errors, shares)
  none
}

// Spare allowance is best spread evenly. But that can tighten a measurement whose partner gets
// some, or tempt one away from an instrument that another has paid for already.
fn SplitSearch.hand_out_slack(edit self, taken: [Rung], needed: [Int]) {
  proved require taken.size == measurement_count,
    are_needs(@start, needed),
    are_rungs(@setup, taken)
  proved require every rival: Split {
    if @is_rival(rival, taken) { has_at_least(rival, needed) }
  }

  claim @improves_on(old self) and @beats_all_with(taken)

  @consider(@start.refilled(needed))
  if @has_matched(taken) { return }
  windows = taken.map(rung => rung.window)
  fitting = Fitting(@setup.allowed(), @setup.sources, @start, windows, needed)
  if fitting.split() is some(exact) { @consider(exact) }
}

// Whether the best kit so far costs no more than these instruments.
fn SplitSearch.has_matched(self, taken: [Rung]) -> Bool {
  proved require are_rungs(@setup, taken)

  claim if result { @beats_all_with(taken) }

  @best is some(found) and found.cost <= total_cost(taken.map(rung => rung.instrument))
}

fn is_met(setup: Setup, shares: [Int], errors: [Int], at: Int) -> Bool {
  require 0 <= at < measurement_count, shares.size == part_count
  require every share in shares { 0 <= share <= whole }

  errors[at] <= allowance(setup.allowed(), shares, setup.sources, at)
}

fn SplitSearch.consider(edit self, proposed: Split) {
  proved require keeps_what_is_held(@start, proposed)

  claim @improves_on(old self)
  claim every taken: List<Rung> {
    if taken.size == measurement_count
        and are_rungs(@setup, taken)
        and chooses(@setup, proposed, taken) {
      @best is some(found) and found.cost.units <= cents_for_rungs(taken)
    }
  }

  cost = kit_cost(@setup, proposed) else return
  if @best is some(found) and found.cost <= cost { return }
  @best = PricedSplit { split: proposed, cost }
}
