// The search for the split whose kit costs least. It only proposes splits, and each one is priced
// by an ordinary Plan, so a mistake here could miss a bargain but couldn't break a rule.
import ./allowances { allowance }
import ./combining { are_errors, are_linked, contributions }
import ./instrument { Dollars, Instrument, total_cost }
import ./measurement { Measurement, measurement_count }
import ./plan { Plan }
import ./ppm { Ppm }
import ./setup { Setup }
import ./split { Split, part_count, whole }

data Rung { instrument: Instrument, error: Ppm }
data Found { split: Split, cost: Dollars }

type Search { setup: Setup, start: Split, ladders: List<List<Rung>>, best: Found? }

// The reserve and the locked shares stay as they are. If nothing beats `start`, that's the answer,
// and there's none if no split has a whole kit.
pub fn cheapest_split(setup: Setup, start: Split) -> Split? {
  ladders = Measurement.all.map(measurement => ladder(setup, measurement))
  if ladders.any(rungs => rungs.is_empty()) { return none }
  var search = Search { setup, start, ladders, best: none }
  search.consider(start)
  search.explore([])
  search.best?.split
}

// The instruments that some share would choose: each is dearer and more accurate than the last.
fn ladder(setup: Setup, measurement: Measurement) -> List<Rung> {
  var rungs = setup.instruments
    .filter(it => setup.can_read(it, measurement))
    .map(it => Rung { instrument: it, error: setup.error(it, measurement) })
  rungs.sort_by(rung => (rung.instrument.cost, rung.error))

  var kept = List<Rung>()
  for rung in rungs {
    if kept.all(cheaper => rung.error < cheaper.error) { kept.push(rung) }
  }

  kept
}

// Tries every kit that begins with `taken`, unless it's too dear already or couldn't fit even with
// the most accurate instruments for the rest.
fn Search.explore(edit self, taken: [Rung]) {
  if @best is some(found) and total_cost(taken.map(rung => rung.instrument)) >= found.cost {
    return
  }

  errors: List<Int> = List.filled_by(measurement_count, i => {
    if i < taken.size { taken[i].error } else { @ladders[i][@ladders[i].size - 1].error }
  })

  needed = least_shares(@setup, @start, errors) else return

  if taken.size == measurement_count { return @hand_out_slack(needed, errors) }
  for rung in copy @ladders[taken.size] { @explore(taken + [rung]) }
}

// The smallest shares that allow these errors, if they fit in the whole.
fn least_shares(setup: Setup, start: Split, errors: [Int]) -> List<Int>? {
  proved require are_errors(errors)

  allowed = setup.allowed()
  squares = contributions(errors, setup.sources)
  var shares = List.filled_by(part_count, part => {
    if start.is_free(part) {
      squares[part] * whole / max(allowed * allowed, 1)
    } else {
      start.shares[part]
    }
  })

  // Raising one share can tighten another that has its source, so this goes on until all are met.
  while shares.sum() <= whole {
    short = Measurement.all.find_where(it => not is_met(setup, shares, errors, Int(it)))
      else return shares
    if not start.is_free(short) { return none }
    shares[short] += 1
  }

  none
}

// Spare allowance is best spread evenly. But it can tempt a measurement away from an instrument
// that another has paid for already, so this also tries giving it all to each one in turn.
fn Search.hand_out_slack(edit self, needed: [Int], errors: [Int]) {
  @consider(rebalanced(@setup, @start.refilled(needed, _ => true), errors))
  for lucky in 0..measurement_count {
    @consider(rebalanced(@setup, @start.refilled(needed, part => part == lucky), errors))
  }
}

// Giving one measurement more tightens those that have its source. This passes shares back to any
// that it has left short, which doesn't change that source's total.
fn rebalanced(setup: Setup, start: Split, errors: [Int]) -> Split {
  var shares = start.shares
  for taker in 0..measurement_count {
    for giver in 0..measurement_count {
      if not (are_linked(setup.sources, taker, giver)
          and start.is_free(taker)
          and start.is_free(giver)) {
        continue
      }

      while shares[giver] > 0 and not is_met(setup, shares, errors, taker) {
        var passed = shares
        (passed[giver], passed[taker]) = (shares[giver] - 1, shares[taker] + 1)
        if not is_met(setup, passed, errors, giver) { break }
        shares = passed
      }
    }
  }

  start.refilled(shares, _ => true)
}

fn is_met(setup: Setup, shares: [Int], errors: [Int], at: Int) -> Bool {
  require 0 <= at < measurement_count, shares.size == part_count
  require every share in shares { 0 <= share <= whole }

  errors[at] <= allowance(setup.allowed(), shares, setup.sources, at)
}

fn Search.consider(edit self, proposed: Split) {
  cost = Plan(@setup, proposed).cost() else return
  if @best is some(found) and found.cost <= cost { return }
  @best = Found { split: proposed, cost }
}
