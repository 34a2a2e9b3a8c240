// A field for one of the study's numbers. What's typed stays here, and reaches the study only when
// it's entered and makes sense.
import ./unit_field { UnitField }

// `saved` is what the study has, and `advice` says what the field accepts.
pub view StudyField(
  label: Str,
  unit: Str,
  saved: Str,
  advice: Str,
  accepts: fn(Str) -> Bool,
  on.enter: Text,
  ...input,
) {
  var typed = ""
  var is_refused = false

  task follow_study {
    restart on saved

    (@typed, @is_refused) = (saved, false)
  }

  fn commit() {
    @is_refused = not accepts(@typed)
    if not @is_refused { on.enter(@typed) }
  }

  <div>
    <UnitField label={label} unit={unit}>
      <input value={edit @typed} aria-invalid={@is_refused} on.change={commit()} .../>
    </UnitField>
    if @is_refused {
      <small class="danger" role="alert">
        {advice}
        if not saved.is_empty() { " Still using {saved}." }
      </small>
    }
  </div>
}
