// Which of the steps behind a slider would save money.
import ./cost_curve { Step }
import ./instrument { Dollars }

// While a share is unmet, any step that has a whole kit is an improvement.
pub fn is_saving(step: Step, cost_now: Dollars?) -> Bool {
  cost = step.cost else return false
  cost < (cost_now else return true)
}

// Of several that are equally cheap, it's the widest.
pub fn cheapest_saving(steps: [Step], cost_now: Dollars?) -> Step? {
  claim (result is none) == every step in steps { not is_saving(step, cost_now) }
  claim if result is some(found) {
    steps.has(found)
      and is_saving(found, cost_now)
      and found.cost is some(least)
      and every step in steps {
        if step.cost is some(cost) { least <= cost }
      }
  }

  steps
    .filter(step => is_saving(step, cost_now))
    .min_by(
      step => (step.cost else panic("a step with no kit saves nothing"), step.first - step.last)
    )
}
