// Why the search misses no cheaper split. A rival is any split that has a whole kit, and the same
// reserve and locked shares. Each kit that the search skips is one that no cheaper rival chooses.
part of cheapest_split

spec fn limit_for(setup: Setup, split: Split, at: Int) -> Int {
  require 0 <= at < measurement_count

  allowance(setup.allowed(), split.shares, setup.sources, at)
}

// The rung's instrument is the one that's chosen for every limit in its window.
spec fn is_rung(setup: Setup, measurement: Measurement, rung: Rung) -> Bool {
  is_preferred(setup, measurement, rung.window.most, rung.instrument)
    and rung.window.least == setup.error(rung.instrument, measurement)
}

spec fn are_rungs(setup: Setup, taken: [Rung]) -> Bool {
  taken.size <= measurement_count
    and every i, rung in taken { is_rung(setup, Measurement.all[i], rung) }
}

spec fn lowest(rungs: [Rung]) -> Int {
  if rungs.is_empty() { max_error + 1 } else { rungs[rungs.size - 1].window.least }
}

spec fn has_rung_for(rungs: [Rung], limit: Int) -> Bool {
  any rung in rungs { rung.window.least <= limit <= rung.window.most }
}

// If an instrument meets the limit that a split gives the measurement, that limit has a rung.
spec fn is_ladder(setup: Setup, start: Split, measurement: Measurement, rungs: [Rung]) -> Bool {
  (every rung in rungs { is_rung(setup, measurement, rung) }) and every rival: Split {
    limit = limit_for(setup, rival, Int(measurement))
    if keeps_what_is_held(start, rival)
        and any it in setup.instruments { meets(setup, it, measurement, limit) } {
      has_rung_for(rungs, limit) and lowest(rungs) <= limit
    }
  }
}

spec fn are_ladders(setup: Setup, start: Split, ladders: [List<Rung>]) -> Bool {
  ladders.size == measurement_count and every i, rungs in ladders {
    rungs.size > 0 and is_ladder(setup, start, Measurement.all[i], rungs)
  }
}

spec fn is_met_throughout(setup: Setup, split: Split) -> Bool {
  every i in 0..measurement_count {
    any it in setup.instruments {
      meets(setup, it, Measurement.all[i], limit_for(setup, split, i))
    }
  }
}

spec fn chooses(setup: Setup, split: Split, taken: [Rung]) -> Bool {
  taken.size <= measurement_count and every i, rung in taken {
    rung.window.least <= limit_for(setup, split, i) <= rung.window.most
  }
}

spec fn cents_for_rungs(taken: [Rung]) -> Int { cents_for(taken.map(rung => rung.instrument)) }

// A split costs at least as much as the rungs that it's known to choose.
spec fn is_priced_by_rungs(setup: Setup, split: Split, cost: Dollars?) -> Bool {
  every taken: List<Rung> {
    if are_rungs(setup, taken) and chooses(setup, split, taken) { is_priced_by(taken, cost) }
  }
}

spec fn is_priced_by(taken: [Rung], cost: Dollars?) -> Bool {
  match cost {
    some(known) => cents_for_rungs(taken) <= known.units
      and (taken.size < measurement_count or cents_for_rungs(taken) == known.units)
    none => taken.size < measurement_count
  }
}

spec fn SplitSearch.is_rival(self, rival: Split, taken: [Rung]) -> Bool {
  keeps_what_is_held(@start, rival)
    and kit_cost(@setup, rival) is not none
    and chooses(@setup, rival, taken)
}

spec fn SplitSearch.beats(self, rival: Split) -> Bool {
  if kit_cost(@setup, rival) is some(cost) {
    @best is some(found) and found.cost <= cost
  } else {
    true
  }
}

// No rival whose kit begins with `taken` is cheaper than the best so far.
spec fn SplitSearch.beats_all_with(self, taken: [Rung]) -> Bool {
  every rival: Split {
    if @is_rival(rival, taken) { @beats(rival) }
  }
}

spec fn SplitSearch.improves_on(self, earlier: SplitSearch) -> Bool {
  identical(@setup, earlier.setup)
    and identical(@start, earlier.start)
    and identical(@ladders, earlier.ladders)
    and if earlier.best is some(was) { @best is some(now) and now.cost <= was.cost } else { true }
}

spec fn allows(setup: Setup, start: Split, rival: Split, errors: [Int]) -> Bool {
  keeps_what_is_held(start, rival)
    and errors.size == measurement_count
    and every i, error in errors { error <= limit_for(setup, rival, i) }
}

// Any rival that allows the errors has at least these shares.
spec fn is_floor(setup: Setup, start: Split, errors: [Int], shares: [Int]) -> Bool {
  shares.size == part_count
    and (every share in shares { share >= 0 })
    and (every part in 0..part_count { start.is_free(part) or shares[part] == start.shares[part] })
    and every rival: Split {
      if allows(setup, start, rival, errors) { has_at_least(rival, shares) }
    }
}

proof fn rungs_price_a_plan(setup: Setup, split: Split, made: Plan, cost: Dollars?) {
  require made.lines.size == measurement_count
  require every i, line in made.lines { plan.is_right_line(setup, split, Measurement.all[i], line) }
  require (cost is not none) == made.is_whole()
  require if cost is some(known) { known.units == cents_for(made.chosen()) }

  claim is_priced_by_rungs(setup, split, cost)
  claim if cost is not none { is_met_throughout(setup, split) }

  prove every i, line in made.lines {
    if line.choice is not none {
      any it in setup.instruments {
        meets(setup, it, Measurement.all[i], limit_for(setup, split, i))
      }
    }
  }

  prove every taken: List<Rung> {
    if are_rungs(setup, taken) and chooses(setup, split, taken) { is_priced_by(taken, cost) }
  } by {
    prove every i, rung in taken { made.lines[i].choice == rung.instrument }

    if made.is_whole() {
      more_cost_more(taken.map(rung => rung.instrument), made.chosen())
    }
  }
}

proof fn rivals_allow_the_errors(search: SplitSearch, taken: [Rung], errors: [Int]) {
  require errors.size == measurement_count
  require every i, error in errors {
    error == if i < taken.size { taken[i].window.least } else { lowest(search.ladders[i]) }
  }

  claim every rival: Split {
    if search.is_rival(rival, taken) { allows(search.setup, search.start, rival, errors) }
  } by {
    prove every i in 0..measurement_count {
      lowest(search.ladders[i]) <= limit_for(search.setup, rival, i)
    }
  }
}

proof fn rivals_take_some_rung(search: SplitSearch, taken: [Rung], loosest: Int) {
  require taken.size < measurement_count
  require every rival: Split {
    if search.is_rival(rival, taken) { limit_for(search.setup, rival, taken.size) <= loosest }
  }

  require every rung in search.ladders[taken.size] {
    rung.window.least > loosest or search.beats_all_with(taken + [rung])
  }

  claim search.beats_all_with(taken)

  prove every rival: Split {
    if search.is_rival(rival, taken) { search.beats(rival) }
  } by {
    limit = limit_for(search.setup, rival, taken.size)
    prove has_rung_for(search.ladders[taken.size], limit)
    prove every rung in search.ladders[taken.size] {
      if rung.window.least <= limit <= rung.window.most { search.beats(rival) }
    }
  }
}

proof fn no_rival_is_looser(setup: Setup, start: Split, needed: [Int], shares: [Int], at: Int) {
  require are_needs(start, needed),
    0 <= at < measurement_count,
    shares.size == part_count,
    are_shares(shares)
  require every part in 0..part_count {
    shares[part]
      == needed[part] + if part == at and start.is_free(at) { whole - needed.sum() } else { 0 }
  }

  claim every rival: Split {
    if keeps_what_is_held(start, rival) and has_at_least(rival, needed) {
      limit_for(setup, rival, at) <= allowance(setup.allowed(), shares, setup.sources, at)
    }
  } by {
    sums_keep_order(needed[..at], rival.shares[..at])
    sums_keep_order(needed[at + 1..], rival.shares[at + 1..])
    favoring_one_loosens_it(setup.allowed(), setup.sources, rival.shares, shares, at)
  }
}

proof fn rivals_cover_the_squares(
  setup: Setup,
  start: Split,
  errors: [Int],
  squares: [Int],
  shares: [Int],
) {
  require are_errors(errors),
    squares == contributions(errors, setup.sources),
    shares.size == part_count
  require every part in 0..part_count {
    shares[part]
      == if start.is_free(part) {
        squares[part] * whole / max(setup.allowed() * setup.allowed(), 1)
      } else {
        start.shares[part]
      }
  }

  claim is_floor(setup, start, errors, shares)

  prove every rival: Split {
    if allows(setup, start, rival, errors) { has_at_least(rival, shares) }
  } by {
    allowances_suffice(setup.allowed(), rival.shares, setup.sources, errors)
    prove every part in 0..measurement_count {
      squares[part] * whole / max(setup.allowed() * setup.allowed(), 1) <= rival.shares[part]
    }
  }
}

proof fn rivals_give_it_more(setup: Setup, start: Split, errors: [Int], shares: [Int], short: Int) {
  require is_floor(setup, start, errors, shares),
    are_shares(shares),
    are_errors(errors),
    0 <= short < measurement_count
  require errors[short] > allowance(setup.allowed(), shares, setup.sources, short)

  claim every rival: Split {
    if allows(setup, start, rival, errors) { rival.shares[short] > shares[short] }
  } by {
    if rival.shares[short] <= shares[short] {
      favoring_one_loosens_it(setup.allowed(), setup.sources, rival.shares, shares, short)
    }
  }
}

proof fn no_rival_has_so_much(setup: Setup, start: Split, errors: [Int], shares: [Int]) {
  require is_floor(setup, start, errors, shares), shares.sum() > whole

  claim every rival: Split { not allows(setup, start, rival, errors) } by {
    if allows(setup, start, rival, errors) { sums_keep_order(shares, rival.shares) }
  }
}
