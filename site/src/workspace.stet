// The study that's open. It's saved in the browser, and views change it only through this file.
import storage
import extra/undo
import ./rules/entry { Entry }
import ./rules/plan { Plan }
import ./rules/readings { Flow }
import ./rules/study { Study, example_study }

// Undoing after another tab has saved would erase that tab's work.
live store = storage.slot("study", example_study(), on.outside_change: @history.clear())

var history = undo.History<Study>.new(max_steps: 200)

pub live current = @store.value
pub live setup = @current.setup
pub live split = @current.split
pub live current_plan = Plan(@setup, @split)

pub live can_undo = @history.can_undo()
pub live can_redo = @history.can_redo()

// Makes a change as one step that can be undone.
fn change(make_change: fn(edit Study)) {
  var changed = copy @current
  @history.change(edit changed, make_change)
  @store.set(changed)
}

pub fn undo_change() {
  var restored = copy @current
  if @history.undo(edit restored) { @store.set(restored) }
}

pub fn redo_change() {
  var restored = copy @current
  if @history.redo(edit restored) { @store.set(restored) }
}

pub fn enter(entry: Entry, number: F64) { change(it => entry.set(edit it.setup.readings, number)) }

pub fn set_flow(flow: Flow) { change(it => it.setup.readings.flow = flow) }
