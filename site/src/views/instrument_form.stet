// The dialog in which an instrument is added or changed.
import widgets/dialog
import ../rules/data_sheet { DataSheet, Mistake }
import ../rules/instrument { Instrument, Terms }
import ../rules/measurement { Kind }
import ../rules/study { OutdatedInstrument }
import ../workspace
import ./unit_field { UnitField }
import ./wording { full_scale_meaning, plain, whole_width_advice }

// It adds an instrument if `original` is none. A stray click outside doesn't lose what's been
// typed.
pub view InstrumentForm(original: Instrument?, on.close) {
  var sheet = original.map(it => DataSheet.of(it)) else DataSheet {}
  var refusal: Text? = none
  live title = if original is none { "Add an instrument" } else { "Edit the instrument" }
  live unit = @sheet.kind.unit

  fn save() {
    checked = @sheet.instrument(original?.id else workspace.newest().unused_instrument_id())
    offered = Instrument { ..checked, is_available: original?.is_available else true }
    workspace.put_instrument(offered, original)
    on.close()
  }

  fn submit() {
    save() catch e {
      @refusal = match e {
        Mistake(found) => found.advice
        OutdatedInstrument(_) => "This instrument has been changed or removed in another tab. Cancel, to see how it is now."
      }
    }
  }

  <dialog.AlertDialog aria-label={@title} on.close={on.close()}>
    <form on.submit={submit()} on.input={@refusal = none}>
      <h2>{@title}</h2>
      <div class="fields">
        <label>"Name" <input value={edit @sheet.name} autofocus/></label>
        <label>
          "Measures"
          <select value={edit @sheet.kind}>
            for kind in Kind.all { <option value={kind.name}>{kind.label}</option> }
          </select>
        </label>
        <UnitField label="Range from" unit={@unit}><input value={edit @sheet.low}/></UnitField>
        <UnitField label="Range to" unit={@unit}><input value={edit @sheet.high}/></UnitField>
      </div>
      <fieldset>
        <legend>"Accuracy, as ± the sum of these"</legend>
        <div class="fields">
          <UnitField label="Of the reading" unit="%">
            <input inputmode="decimal" value={edit @sheet.percent_of_reading}/>
          </UnitField>
          <UnitField label="Of full scale" unit="%">
            <input inputmode="decimal" value={edit @sheet.percent_of_scale}/>
          </UnitField>
          <UnitField label="Fixed" unit={@unit}>
            <input inputmode="decimal" value={edit @sheet.fixed_error}/>
          </UnitField>
        </div>
        <p class="full-scale">
          {full_scale_meaning}
          if @sheet.full_scale() is some(amount) {
            ", here " <strong>"{plain(amount)} {@unit}"</strong>
          }
          ". {whole_width_advice}"
        </p>
      </fieldset>
      <div class="fields">
        <label>
          "Terms"
          <select value={edit @sheet.terms}>
            for terms in Terms.all { <option value={terms.name}>{terms.label}</option> }
          </select>
        </label>
        <UnitField label="Cost" unit="$">
          <input inputmode="decimal" value={edit @sheet.cost}/>
        </UnitField>
      </div>
      if @refusal is some(advice) { <p class="alert danger" role="alert">{advice}</p> }
      <footer>
        <button type="button" on.click={on.close()}>"Cancel"</button>
        <button class="primary">"Save"</button>
      </footer>
    </form>
  </dialog.AlertDialog>
}
