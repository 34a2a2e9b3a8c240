// Divides the error that a wind tunnel result is allowed among the instruments that measure it.
import icons { Icon }
import widgets/shortcuts
import widgets/tabs
import widgets/toasts
import widgets/tooltips
import ./views/budget { Budget }
import ./views/budget_tools { BudgetTools, SaveBudgetsKit }
import ./views/catalog { Catalog }
import ./views/kits { Kits }
import ./views/method { MethodButton }
import ./views/readings_panel { ReadingsPanel }
import ./views/study_menu { StudyButtons }
import ./views/verdict { Verdict }
import ./workspace

table Section | label: Str {
  budget      | "Budget"
  speeds      | "Wind speeds"
  instruments | "Instruments"
}

var section = Section.budget

type Shortcut = undo | redo

const commands = [
  shortcuts.Command { id: Shortcut.undo, label: "Undo", keys: "mod+z" },
  shortcuts.Command { id: Shortcut.redo, label: "Redo", keys: "mod+shift+z" },
]

var listener = shortcuts.Listener()

fn handle_key(pressed: KeyEvent) {
  shortcut = @listener.press(pressed, commands) else return
  match shortcut {
    :undo => workspace.undo_change()
    :redo => workspace.redo_change()
  }
}

view Page() {
  <div class="app" on.keydown={handle_key(event)}>
    <header>
      <hgroup>
        <h1><Icon name={icons.wind}/>"Measurement Error Budget"</h1>
        <p>"Share out the error that a drag test can afford, and see what the instruments cost."</p>
      </hgroup>
      <MethodButton/>
      <StudyButtons/>
    </header>
    <ReadingsPanel/>
    <main>
      if workspace.is_unreadable {
        <p class="alert warning" role="alert">
          "Your saved study couldn't be read, so this is the example."
        </p>
      }
      <Verdict/>
      <div class="section-bar">
        <tabs.Tabs
          id="sections"
          aria-label="Sections"
          items={Section.all}
          selected={@section}
          on.select={@section = value}
        >
          view label(it) { {it.label} }
        </tabs.Tabs>
        if @section == :budget { <BudgetTools/> }
        if @section == :speeds { <SaveBudgetsKit/> }
      </div>
      <tabs.Panel id="sections">
        match @section {
          :budget => <Budget/>
          :speeds => <Kits on.load={@section = :budget}/>
          :instruments => <Catalog/>
        }
      </tabs.Panel>
    </main>
    <toasts.ToastList/>
    <tooltips.Tooltips/>
  </div>
}
