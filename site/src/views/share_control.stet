// The slider, the field and the lock for one part's share.
import icons { Icon }
import ../rules/split { Part, part_label, whole }
import ../workspace
import ./cost_steps { CostSteps }
import ./slider { Slider }

pub view ShareControl(part: Part) {
  live label = part_label(part)
  live percent = F64(workspace.current_split.shares[part]) / 10.0
  live is_locked = workspace.current_split.locked[part]
  live is_stuck = not workspace.current_split.can_move(part)

  fn move_to(wanted: F64) {
    workspace.move_share(part, (wanted * 10.0).round().to_int_clamped(0, whole))
  }

  <div class="share">
    <div class="track">
      <CostSteps part={part}/>
      <Slider
        class="slider"
        aria-label="Share for {@label}"
        min="0"
        max="100"
        step="0.1"
        disabled={@is_stuck}
        position={@percent}
        on.slide={move_to(value)}
      />
    </div>
    <span class="input">
      <input
        inputmode="decimal"
        aria-label="Percent for {@label}"
        disabled={@is_stuck}
        value={@percent}
        on.change={move_to(value)}
      />
      <span>"%"</span>
    </span>
    <button
      class="ghost icon small"
      aria-label="Lock {@label}"
      aria-pressed={@is_locked}
      data-tip="A locked share stays put while the others move."
      on.click={workspace.set_locked(part, not @is_locked)}
    >
      if @is_locked { <Icon name={icons.lock}/> } else { <Icon name={icons.lock_open}/> }
    </button>
  </div>
}
