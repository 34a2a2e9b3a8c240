// The header's buttons, which act on the whole study.
import browser
import icons { Icon }
import json
import uploads
import widgets/menus
import widgets/toasts
import ../rules/study { Study, example_study }
import ../workspace

pub view StudyButtons() {
  <button
    class="ghost icon"
    aria-label="Undo"
    data-tip="Undo"
    disabled={not workspace.can_undo}
    on.click={workspace.undo_change()}
  >
    <Icon name={icons.undo_2}/>
  </button>
  <button
    class="ghost icon"
    aria-label="Redo"
    data-tip="Redo"
    disabled={not workspace.can_redo}
    on.click={workspace.redo_change()}
  >
    <Icon name={icons.redo_2}/>
  </button>
  <uploads.FileButton
    class="ghost icon"
    aria-label="Open a study"
    data-tip="Open a study"
    accept=".json,application/json"
    multiple={false}
    on.files={for file in value { open_file(file) }}
  >
    <Icon name={icons.folder_open}/>
  </uploads.FileButton>
  <menus.Menu class="ghost icon" aria-label="More">
    view label() { <Icon name={icons.ellipsis}/> }
    <menus.MenuItem on.click={download()}>"Download this study"</menus.MenuItem>
    <menus.MenuItem
      on.click={replace_with(workspace.newest().emptied(), "Cleared the instruments and kits.")}
    >
      "Clear the instruments and kits"
    </menus.MenuItem>
    <menus.MenuItem on.click={replace_with(example_study(), "Restored the example.")}>
      "Restore the example"
    </menus.MenuItem>
  </menus.Menu>
}

fn download() {
  Files.download(File([json.pretty(json.encode(workspace.current))], "error-budget.json"))
}

action open_file(file: File) {
  queue if running

  text = (await Files.read_text(file)) else ""

  // A misspelled field mustn't be skipped, since an accuracy that's missing counts as no error.
  opened = json.decode_strict<Study>(text) catch e {
    return toasts.show(
      "That file isn't a study from this page, so nothing has changed: {e}",
      kind: :error,
    )
  }

  replace_with(opened, "Opened the study.")
}

fn replace_with(other: Study, done: Str) {
  if other == workspace.newest() {
    return toasts.show("That's the same as what's here already.")
  }

  workspace.replace_study(other)
  toasts.show("{done} Undo brings back what was here.")
}
