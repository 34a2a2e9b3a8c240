// The buttons that act on the whole budget.
import icons { Icon }
import widgets/toasts
import ../rules/instrument { Name }
import ../split_finder
import ../workspace
import ./kit_naming { KitNaming }

pub view BudgetTools() {
  <div class="row tools">
    <button
      class="ghost"
      disabled={workspace.current_split.evened() == workspace.current_split}
      on.click={workspace.even_out()}
    >
      <Icon name={icons.equal}/>"Even out"
    </button>
    <button
      aria-busy={split_finder.find_cheapest_split.running}
      on.click={split_finder.find_cheapest_split()}
    >
      <Icon name={icons.sparkles}/>"Find the cheapest split"
    </button>
    <SaveKit/>
  </div>
}

pub view SaveKit() {
  var is_naming = false
  live cost = workspace.current_plan.cost()

  // Otherwise the name would go to a kit that had taken this one's place behind the dialog.
  task close_on_answer {
    run while @is_naming

    seen = workspace.current_split
    await until workspace.current_split != seen and workspace.latest_move?.cause == :cheapest_split
    toasts.show("The search has changed the budget's kit, so nothing was saved.", kind: :warning)
    @is_naming = false
  }

  fn save(name: Name) {
    if workspace.save_kit(name) {
      toasts.show("Saved {name} under Wind speeds.", kind: :success)
    } else {
      toasts.show("Another tab has saved these instruments already.", kind: :warning)
    }
  }

  <button
    class="primary save-kit"
    disabled={@cost is none or workspace.saved_as is not none}
    on.click={@is_naming = true}
  >
    if workspace.saved_as is none {
      <Icon name={icons.bookmark}/>"Save the budget's kit"
    } else {
      <Icon name={icons.check}/>"Budget's kit saved"
    }
  </button>
  if @is_naming and @cost is not none {
    <KitNaming
      key="new"
      title="Save the budget's kit"
      suggestion="Kit {workspace.current.kits.size + 1}"
      on.name={save(value)}
      on.close={@is_naming = false}
    />
  }
}
