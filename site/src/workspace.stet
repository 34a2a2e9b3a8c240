// The study that's open. It's saved in the browser, and views change it only through this file.
import storage
import extra/undo
import ./rules/cheapest_split { SplitAnswer, SplitOutcome }
import ./rules/combining { Source }
import ./rules/entry { Entry }
import ./rules/instrument { Instrument, Name }
import ./rules/kit { Kit }
import ./rules/measurement { Measurement }
import ./rules/most_accurate_kit
import ./rules/options { chosen_at }
import ./rules/plan { Plan }
import ./rules/readings { Flow }
import ./rules/replacement { Replacement, Reply }
import ./rules/split { Part, Split }
import ./rules/study { KitToSave, Saving, Study, example_study }
import ./rules/test_speeds { End, Speed }

live store = storage.slot("study", example_study(), on.outside_change: note_outside_change())

var history = undo.History<Study>.new(max_steps: 200)

pub type Cause = slider(Part) | evening | cheapest_split | loading(kit_name: Text)

// What last changed the shares, and the split from before it began.
pub data Move { cause: Cause, from: Split }

// This is the newest step to undo, but stays out of the history while a slider may yet go back.
pub var latest_move: Move? = none

pub type Author = this_tab | another_tab | split_search

// Who last changed the study. Only the last two can do that behind an open dialog.
pub var changed_by = Author.this_tab

pub live current = @store.value
pub live setup = @current.setup
pub live current_split = @current.split
pub live current_plan = Plan(@setup, @current_split)
pub live earlier_plan = @latest_move.map(move => Plan(@setup, move.from))

// The best instruments' error, if it's so large that no split can help.
pub live hopeless_error = most_accurate_kit.hopeless_error(@setup)

// The saved kit that has just the instruments that are chosen now.
pub live saved_as: Kit? = @current.kit_with(@current_plan.chosen())

pub live readiness = @current.test_speeds.readiness(@setup.readings.top_speed)
pub live kit_request = @current.kit_request()
pub live goal = @kit_request?.goal

pub live is_unreadable = @store.is_unreadable
pub live can_undo = @latest_move is not none or @history.can_undo()
pub live can_redo = @latest_move is none and @history.can_redo()

// Undoing after another tab has saved would erase that tab's work.
fn note_outside_change() {
  @history.clear()
  @latest_move = none
  @changed_by = :another_tab
}

// A tab that's frozen isn't told when another saves, so every change has to start from this.
pub fn newest() -> Study {
  @store.read_again()
  @current
}

fn put(take changed: Study) {
  @changed_by = :this_tab
  @store.set(changed)
}

fn end_move() {
  if @latest_move is some(move) { @history.record(Study { ..@current, split: move.from }) }
  @latest_move = none
}

// Makes a change as one step that can be undone.
fn change<E>(make_change: fn(edit Study) fails E) fails E {
  var changed = newest()
  end_move()
  @history.change(edit changed, make_change)
  put(changed)
}

pub fn undo_change() {
  var restored = newest()
  end_move()
  if @history.undo(edit restored) { put(restored) }
}

pub fn redo_change() {
  var restored = newest()
  if @can_redo and @history.redo(edit restored) { put(restored) }
}

// Unless the study is replaced, this leaves the history and the latest move as they are.
pub fn replace_study(replacement: Replacement, agreed: Study?) -> Reply {
  var next = newest()
  reply = replacement.apply(edit next, agreed)
  if reply == :replaced { change(it => it = copy next) }
  reply
}

pub fn enter(entry: Entry, number: F64) { change(it => entry.set(edit it.setup.readings, number)) }

pub fn set_flow(flow: Flow) { change(it => it.setup.readings.flow = flow) }

pub fn set_test_speed(end: End, speed: Speed?) { change(it => it.test_speeds.set(end, speed)) }

pub fn put_instrument(offered: Instrument, seen: Instrument?) {
  change(it => it.put_instrument(offered, seen))
}

pub fn set_available(id: Int, is_available: Bool) {
  change(it => if edit it.setup.instruments.first_where(other => other.id == id) is some(found) {
    found.is_available = is_available
  })
}

pub fn remove_instrument(id: Int) { change(it => it.remove_instrument(id)) }

pub fn set_pin(measurement: Measurement, id: Int?) { change(it => it.set_pin(measurement, id)) }

// Unless the kit is saved, this leaves the history and the latest move as they are.
pub fn save_kit(name: Name, offered: KitToSave) -> Saving {
  var next = newest()
  saving = next.save_kit(name, offered)
  if saving == :saved { change(it => it = copy next) }
  saving
}

pub fn rename_kit(id: Int, name: Name) {
  change(it => if edit it.kits.first_where(other => other.id == id) is some(found) {
    found.name = name
  })
}

pub fn remove_kit(id: Int) { change(it => it.kits.retain(other => other.id != id)) }

pub fn load_shares(saved: Kit) { set_split(saved.split else return, :loading(saved.name)) }

pub fn set_source(measurement: Measurement, source: Source) {
  change(it => it.setup.sources[Int(measurement)] = source)
}

pub fn set_locked(part: Part, is_locked: Bool) {
  change(it => it.split.set_locked(part, is_locked))
}

// Adjustments of one part all start from the same split, so dragging its slider to the end and back
// leaves the others as they were.
pub fn starting_split(part: Part) -> Split {
  if @latest_move is some(move) and move.cause == :slider(part) {
    move.from
  } else {
    @current_split
  }
}

// A run of adjustments to one part is one step to undo, or none if it ends where it began.
pub fn move_share(part: Part, wanted: Int) {
  now = newest()
  from = starting_split(part)
  to = from.moved(part, wanted)
  if from == now.split { return set_split(to, :slider(part)) }
  if to == from { @latest_move = none }
  put(Study { ..now, split: to })
}

// Returns false if that share no longer chooses the instrument, as another tab has changed the
// study.
pub fn give_share(measurement: Measurement, share: Int, instrument_id: Int) -> Bool {
  now = newest()
  chosen = chosen_at(now.setup, starting_split(Int(measurement)), measurement, share)
  if chosen?.id != instrument_id { return false }
  move_share(Int(measurement), share)
  true
}

pub fn even_out() { set_split(newest().split.evened(), :evening) }

pub fn take_split_answer(answer: SplitAnswer) -> SplitOutcome {
  now = newest()
  outcome = answer.outcome(now.setup, now.split)
  if outcome is :improved(cheapest) {
    set_split(cheapest, :cheapest_split)
    @changed_by = :split_search
  }

  outcome
}

fn set_split(to: Split, cause: Cause) {
  now = newest()
  if to == now.split { return }
  end_move()
  @latest_move = Move { cause, from: now.split }
  put(Study { ..now, split: to })
}
