// What the whole kit would cost at each position of one part's slider.
import ./instrument { Dollars }
import ./plan { Plan }
import ./setup { Setup }
import ./split { Part, Split }

// The cost is the same for all the shares from `first` to `last`, and is none if a share is unmet.
pub data Step { key first: Int, last: Int, cost: Dollars? }

data Sample { share: Int, choices: List<Int?>, cost: Dollars? }

// The steps follow on from each other, and take in the first `count` positions.
spec fn cover(steps: [Step], count: Int) -> Bool {
  if steps.is_empty() { return count == 0 }
  steps[0].first == 0
    and steps[steps.size - 1].last == count - 1
    and (every step in steps { step.first <= step.last })
    and every i in 1..steps.size { steps[i].first == steps[i - 1].last + 1 }
}

// Putting the slider anywhere on the step gives the step's cost.
spec fn is_right_step(setup: Setup, split: Split, part: Part, step: Step) -> Bool {
  every share in step.first..=step.last { is_cost_at(setup, split, part, share, step.cost) }
}

spec fn is_cost_at(setup: Setup, split: Split, part: Part, share: Int, cost: Dollars?) -> Bool {
  if split.moved(part, share) returns there
      and Plan(setup, there) returns made
      and made.cost() returns real {
    real == cost
  }
}

pub fn cost_curve(setup: Setup, split: Split, part: Part) -> List<Step> {
  claim cover(result, if split.can_move(part) { split.most_for(part) + 1 } else { 0 })
  claim every step in result { is_right_step(setup, split, part, step) }

  if not split.can_move(part) { return [] }
  var reached = sample(setup, split, part, 0)
  var steps: List<Step> = [Step { first: 0, last: 0, cost: reached.cost }]

  // A slider loosens its own limit and tightens the rest, so where two positions choose the same
  // instruments, those between them do too. Only the other gaps need to be halved and looked into.
  // A common source's limits can go the other way (trade_off.stet), so a sliver may not be drawn.
  var ahead: List<Sample> = [sample(setup, split, part, split.most_for(part))]
  while ahead.pop() is some(next) {
    if next.choices != reached.choices and next.share > reached.share + 1 {
      middle = sample(setup, split, part, (reached.share + next.share) / 2)
      ahead.push(next)
      ahead.push(middle)
    } else {
      extend(edit steps, next)
      reached = next
    }
  }

  steps
}

fn sample(setup: Setup, split: Split, part: Part, share: Int) -> Sample {
  tried = Plan(setup, split.moved(part, share))
  Sample { share, choices: tried.lines.map(line => line.choice?.id), cost: tried.cost() }
}

fn extend(edit steps: List<Step>, next: Sample) {
  if edit steps.last() is some(step) and step.cost == next.cost {
    step.last = next.share
  } else {
    steps.push(Step { first: next.share, last: next.share, cost: next.cost })
  }
}
