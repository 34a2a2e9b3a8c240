// The dialog that asks before a study is replaced.
import widgets/dialog
import ../rules/measurement { Measurement }
import ../rules/replacement { Replacement }
import ../rules/study { Study }
import ../rules/test_speeds { End }
import ../workspace

// `first_seen` is the study as it was when the question came up.
pub data Question { replacement: Replacement, first_seen: Study }

// `on.agree` sends the study that the dialog was describing.
pub view ReplaceQuestion(question: Question, on.download, on.agree: Study, on.close) {
  live next = question.replacement.outcome(workspace.current)
  live lost = losses(workspace.current, @next)
  live wording: (Str, Str) = match question.replacement {
    :open(_) => ("Open the file in place of this study?", "Open")
    :clear => ("Clear the instruments and kits?", "Clear")
    :restore => ("Restore the example in place of this study?", "Restore")
  }

  <dialog.AlertDialog aria-label={@wording.0} on.close={on.close()}>
    <h2>{@wording.0}</h2>
    if @lost.is_empty() {
      <p>"Nothing in this study would be lost, but {gain(workspace.current, @next)}."</p>
    } else {
      <p>"From this study, you'd lose:"</p>
      <ul>
        for loss in @lost { <li>{loss}</li> }
      </ul>
    }
    <p>"Undo brings it back only until the page is reloaded. To keep a copy, download it first."</p>
    if workspace.current != question.first_seen {
      culprit = if workspace.changed_by == :split_search { "The search" } else { "Another tab" }
      <p class="alert warning" role="alert">
        "{culprit} has changed the study since you were asked. An earlier download won't have that change."
      </p>
    }
    <footer>
      <button type="button" on.click={on.download()}>"Download this study"</button>
      <button type="button" autofocus on.click={on.close()}>"Cancel"</button>
      <button type="button" class="danger" on.click={on.agree(workspace.current)}>
        {@wording.1}
      </button>
    </footer>
  </dialog.AlertDialog>
}

// What's in the present study and isn't in the next.
fn losses(present: Study, next: Study) -> List<Text> {
  instruments = present.setup.instruments.count(it => not next.setup.instruments.has(it))
  kits = present.kits.count(it => not next.kits.has(it))
  var lost = List<Text>()
  if present.setup.readings != next.setup.readings { lost.push("The readings") }
  if present.split != next.split { lost.push("The shares and their locks") }
  if present.setup.sources != next.setup.sources { lost.push("The choice of common sources") }
  if End.all.any(end => is_lost(present.test_speeds.get(end), next.test_speeds.get(end))) {
    lost.push("The test speeds")
  }

  if Measurement.all.any(it => is_lost(pin_name(present, it), pin_name(next, it))) {
    lost.push("The pins")
  }

  if instruments > 0 {
    lost.push(instruments.with_noun("instrument", "instruments"))
  }

  if kits > 0 { lost.push(kits.with_noun("saved kit", "saved kits")) }
  lost
}

fn is_lost<T: Equal>(present: T?, next: T?) -> Bool { present is not none and present != next }

// An id alone won't do, since another study may have given it to another instrument.
fn pin_name(study: Study, measurement: Measurement) -> (Int, Text)? {
  study.pinned(measurement).map(it => (it.id, it.name))
}

// What would change, if nothing would be lost.
fn gain(present: Study, next: Study) -> Str {
  if present.setup.instruments != next.setup.instruments or present.kits != next.kits {
    "its list of instruments or kits would change"
  } else if present.test_speeds != next.test_speeds {
    "it would gain test speeds"
  } else {
    "it would gain pins"
  }
}
