// Divides the error that a wind tunnel result is allowed among the instruments that measure it.
import icons { Icon }
import widgets/toasts
import widgets/tooltips
import ./views/budget { Budget }
import ./views/budget_tools { BudgetTools }
import ./views/readings_panel { ReadingsPanel }
import ./views/verdict { Verdict }
import ./workspace

view Page() {
  <div class="app">
    <header>
      <hgroup>
        <h1><Icon name={icons.wind}/>"Measurement Error Budget"</h1>
        <p>"Share out the error that a drag test can afford, and see what the instruments cost."</p>
      </hgroup>
      <button
        class="ghost icon"
        aria-label="Undo"
        disabled={not workspace.can_undo}
        on.click={workspace.undo_change()}
      >
        <Icon name={icons.undo_2}/>
      </button>
      <button
        class="ghost icon"
        aria-label="Redo"
        disabled={not workspace.can_redo}
        on.click={workspace.redo_change()}
      >
        <Icon name={icons.redo_2}/>
      </button>
    </header>
    <ReadingsPanel/>
    <main>
      <Verdict/>
      <BudgetTools/>
      <Budget/>
    </main>
    <toasts.ToastList/>
    <tooltips.Tooltips/>
  </div>
}
