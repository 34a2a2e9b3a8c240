// Divides the error that a wind tunnel result is allowed among the instruments that measure it.
import icons { Icon }
import widgets/tabs
import widgets/toasts
import widgets/tooltips
import ./views/budget { Budget }
import ./views/budget_tools { BudgetTools, SaveKit }
import ./views/catalog { Catalog }
import ./views/kits { Kits }
import ./views/readings_panel { ReadingsPanel }
import ./views/verdict { Verdict }
import ./workspace

table Section | label: Str {
  budget      | "Budget"
  speeds      | "Wind speeds"
  instruments | "Instruments"
}

var section = Section.budget

view Page() {
  <div class="app">
    <header>
      <hgroup>
        <h1><Icon name={icons.wind}/>"Measurement Error Budget"</h1>
        <p>"Share out the error that a drag test can afford, and see what the instruments cost."</p>
      </hgroup>
      <button
        class="ghost icon"
        aria-label="Undo"
        disabled={not workspace.can_undo}
        on.click={workspace.undo_change()}
      >
        <Icon name={icons.undo_2}/>
      </button>
      <button
        class="ghost icon"
        aria-label="Redo"
        disabled={not workspace.can_redo}
        on.click={workspace.redo_change()}
      >
        <Icon name={icons.redo_2}/>
      </button>
    </header>
    <ReadingsPanel/>
    <main>
      <Verdict/>
      <div class="section-bar">
        <tabs.Tabs
          id="sections"
          aria-label="Sections"
          items={Section.all}
          selected={@section}
          on.select={@section = value}
        >
          view label(it) { {it.label} }
        </tabs.Tabs>
        if @section == :budget { <BudgetTools/> }
        if @section == :speeds { <SaveKit/> }
      </div>
      <tabs.Panel id="sections">
        match @section {
          :budget => <Budget/>
          :speeds => <Kits on.load={@section = :budget}/>
          :instruments => <Catalog/>
        }
      </tabs.Panel>
    </main>
    <toasts.ToastList/>
    <tooltips.Tooltips/>
  </div>
}
