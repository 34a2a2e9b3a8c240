// The picture behind a slider, which shows what the whole kit would cost at each position.
import ../rules/cost_curve { Step, cost_curve }
import ../rules/split { Part, part_count, whole }
import ../workspace
import ./wording { money }

live curves = List.filled_by(
  part_count,
  part => cost_curve(workspace.setup, workspace.starting_split(part), part),
)

// All the curves are drawn to one scale.
live dearest = @curves.flatten().filter_map(step => step.cost?.units).max() else 0

pub view CostSteps(part: Part) {
  live steps = @curves[part]

  <div class="steps" aria-hidden="true">
    for i, step in @steps key i {
      <span
        class.unmet={step.cost is none}
        class.saving={is_saving(step)}
        style.width="{width(step)}%"
      >
        if step.cost is some(cost) {
          <i style.height="{F64(cost.units) * 100.0 / F64(max(@dearest, 1))}%"></i>
          <b>{money(cost)}</b>
        }
      </span>
    }
  </div>
}

// There's one more position than there are tenths, since both ends count.
fn width(step: Step) -> F64 { F64(step.last - step.first + 1) * 100.0 / F64(whole + 1) }

// While a share is unmet, any step that has a whole kit is an improvement.
fn is_saving(step: Step) -> Bool {
  cost = step.cost else return false
  cost < (workspace.current_plan.cost() else return true)
}
