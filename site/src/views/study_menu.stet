// The header's buttons, which act on the whole study.
import browser
import icons { Icon }
import json
import uploads
import widgets/menus
import widgets/toasts
import ../rules/replacement { Replacement }
import ../rules/study { PerfectInstrument, Study }
import ../workspace
import ./replace_question { Question, ReplaceQuestion }

var question: Question? = none

pub view StudyButtons() {
  <button
    class="ghost icon"
    aria-label="Undo"
    data-tip="Undo"
    disabled={not workspace.can_undo}
    on.click={workspace.undo_change()}
  >
    <Icon name={icons.undo_2}/>
  </button>
  <button
    class="ghost icon"
    aria-label="Redo"
    data-tip="Redo"
    disabled={not workspace.can_redo}
    on.click={workspace.redo_change()}
  >
    <Icon name={icons.redo_2}/>
  </button>
  <uploads.FileButton
    class="ghost icon"
    aria-label="Open a study"
    data-tip="Open a study"
    accept=".json,application/json"
    multiple={false}
    on.files={for file in value { open_file(file) }}
  >
    <Icon name={icons.folder_open}/>
  </uploads.FileButton>
  <menus.Menu class="ghost icon" aria-label="More">
    view label() { <Icon name={icons.ellipsis}/> }
    <menus.MenuItem on.click={download()}>"Download this study"</menus.MenuItem>
    <menus.MenuItem on.click={replace_study(:clear)}>
      "Clear the instruments and kits"
    </menus.MenuItem>
    <menus.MenuItem on.click={replace_study(:restore)}>"Restore the example"</menus.MenuItem>
  </menus.Menu>
  if @question is some(asked) {
    <ReplaceQuestion
      question={asked}
      on.download={download()}
      on.agree={replace_study(asked.replacement, agreed: value)}
      on.close={@question = none}
    />
  }
}

fn download() {
  Files.download(File([json.pretty(json.encode(workspace.newest()))], "error-budget.json"))
}

action open_file(file: File) {
  queue if running

  text = (await Files.read_text(file)) else ""
  opened = Study.from_file(text) catch e {
    reason = match e {
      PerfectInstrument(found) => "That file gives {found.name} no error, so nothing has changed. No instrument is perfect, so give it at least one part of its accuracy."
      json.Error(fault) if fault.path.is_empty() =>
        "That file isn't a study from this page, so nothing has changed. The file {fault.reason}."
      json.Error(fault) => "That file isn't a study from this page, so nothing has changed: {fault}"
    }

    return toasts.show(reason, kind: :error)
  }

  replace_study(:open(opened))
}

fn replace_study(replacement: Replacement, agreed: Study? = none) {
  match workspace.replace_study(replacement, agreed) {
    :needs_agreement => {
      @question = Question { replacement, first_seen: @question?.first_seen else workspace.current }
      return
    }
    :same => toasts.show("That's the same as what's here already.")
    :replaced => toasts.show("{what_was_done(replacement)} Undo brings back what was here.")
  }

  @question = none
}

table what_was_done(replacement: Replacement) -> Str {
  :open(_) => "Opened the study."
  :clear   => "Cleared the instruments and kits."
  :restore => "Restored the example."
}
