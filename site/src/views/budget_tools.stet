// The buttons that act on the whole budget.
import icons { Icon }
import widgets/toasts
import ../workspace

pub view BudgetTools() {
  <div class="row">
    <button
      class="ghost"
      disabled={workspace.current_split.evened() == workspace.current_split}
      on.click={workspace.even_out()}
    >
      <Icon name={icons.equal}/>"Even out"
    </button>
    <button on.click={find_cheapest()}>
      <Icon name={icons.sparkles}/>"Find the cheapest split"
    </button>
  </div>
}

fn find_cheapest() {
  match workspace.find_cheapest() {
    :improved => {}
    :already_cheapest =>
      toasts.show("No split is cheaper, with the reserve and the locked shares as they are.")
    :impossible => toasts.show(
      "No split has a whole kit. Free a locked share or some reserve, or add an instrument.",
      kind: :warning,
    )
  }
}
