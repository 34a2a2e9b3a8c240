// What the whole kit would cost at each position of one part's slider.
import ./allowances { allowance, favoring_one_loosens_it }
import ./instrument { Dollars, more_cost_more }
import ./measurement { Measurement, measurement_count }
import ./plan { Line, Plan, is_right_line }
import ./setup { Setup }
import ./split { Part, Split, loosening_one_tightens_the_rest, part_count }

part proofs/cost_curve

// The cost is the same for all the shares from `first` to `last`, and is none if a share is unmet.
pub data Step { key first: Int, last: Int, cost: Dollars? }

// The steps follow on from each other, and take in the first `count` positions.
spec fn cover(steps: [Step], count: Int) -> Bool {
  if steps.is_empty() { return count == 0 }
  steps[0].first == 0
    and steps[steps.size - 1].last == count - 1
    and (every step in steps { step.first <= step.last })
    and every i in 1..steps.size { steps[i].first == steps[i - 1].last + 1 }
}

// Putting the slider anywhere on the step gives the step's cost.
spec fn is_right_step(setup: Setup, split: Split, part: Part, step: Step) -> Bool {
  every share in step.first..=step.last { is_cost_at(setup, split, part, share, step.cost) }
}

spec fn is_cost_at(setup: Setup, split: Split, part: Part, share: Int, cost: Dollars?) -> Bool {
  if split.moved(part, share) returns there
      and Plan(setup, there) returns made
      and made.cost() returns real {
    real == cost
  }
}

pub fn cost_curve(setup: Setup, split: Split, part: Part) -> List<Step> {
  claim cover(result, if split.can_move(part) { split.most_for(part) + 1 } else { 0 })
  claim every step in result { is_right_step(setup, split, part, step) }

  if not split.can_move(part) { return [] }
  most = split.most_for(part)
  var steps = List<Step>(), first = 0
  while first <= most {
    // The steps so far take in the positions before `first`, and have the right cost for each.
    invariant 0 <= first <= most + 1 and cover(steps, first)
    invariant every step in steps { is_right_step(setup, split, part, step) }

    next = step_from(setup, split, part, first)
    extend(edit steps, next)
    first = next.last + 1
  }

  steps
}

// The step that begins at `first`, for as far as its instruments are sure to stay the same.
fn step_from(setup: Setup, split: Split, part: Part, first: Int) -> Step {
  require 0 <= first <= split.most_for(part)

  claim result.first == first and first <= result.last <= split.most_for(part)
  claim is_right_step(setup, split, part, result)

  from = split.moved(part, first)
  made = Plan(setup, from)
  length = (split.most_for(part) - first).partition_point(passed => {
    keeps_its_choices(setup, made, from, split.moved(part, first + passed + 1))
  })

  step = Step { first, last: first + length, cost: made.cost() }
  if length > 0 {
    prove split.moved(part, step.last) returns _
    prove every share in first..=step.last { is_cost_at(setup, split, part, share, step.cost) } by {
      the_cost_holds_between(setup, split, part, first, share, step.last)
    }
  }

  step
}

// Whether the plan made for `from` has the same instruments all the way to `to`. A limit in a
// common source can go up and then down on the way, so it isn't enough to compare the two ends. But
// each share moves only one way, which bounds how tight and how loose a limit can get.
fn keeps_its_choices(setup: Setup, made: Plan, from: Split, to: Split) -> Bool {
  made.lines.all(line => keeps_its_choice(setup, line, from, to))
}

fn keeps_its_choice(setup: Setup, line: Line, from: Split, to: Split) -> Bool {
  at = Int(line.measurement)
  tightest = allowance(setup.allowed(), extreme_shares(from, to, at, :tightest), setup.sources, at)
  if line.choice is not none and line.error > tightest { return false }
  loosest = allowance(setup.allowed(), extreme_shares(from, to, at, :loosest), setup.sources, at)
  loosest == line.allowance or setup.cheapest(line.measurement, loosest) == line.choice
}

type Extreme = tightest | loosest

// A limit is loosest with the larger of its own two shares, and the smaller of each other part's.
fn extreme_shares(from: Split, to: Split, at: Int, extreme: Extreme) -> List<Int> {
  List.filled_by(part_count, i => {
    (one, other) = (from.shares[i], to.shares[i])
    if (i == at) == (extreme == :loosest) { max(one, other) } else { min(one, other) }
  })
}

fn extend(edit steps: List<Step>, next: Step) {
  if edit steps.last() is some(step) and step.cost == next.cost {
    step.last = next.last
  } else {
    steps.push(next)
  }
}
