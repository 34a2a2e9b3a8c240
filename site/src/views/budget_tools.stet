// The buttons that act on the whole budget.
import icons { Icon }
import ../split_finder
import ../workspace
import ./save_kit { SaveKit }

pub view BudgetTools() {
  <div class="row tools">
    <button
      class="ghost"
      disabled={workspace.current_split.evened() == workspace.current_split}
      on.click={workspace.even_out()}
    >
      <Icon name={icons.equal}/>"Even out"
    </button>
    <button
      aria-busy={split_finder.find_cheapest_split.running}
      on.click={split_finder.find_cheapest_split()}
    >
      <Icon name={icons.sparkles}/>"Find the cheapest split"
    </button>
    <SaveBudgetsKit/>
  </div>
}

pub view SaveBudgetsKit() { <SaveKit class="primary save-kit" kit={:budgets}/> }
