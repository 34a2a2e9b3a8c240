// The fields for the slowest and the fastest speed that the group tests at.
import ../rules/test_speeds { End, read_speed }
import ../workspace
import ./unit_field { UnitField }
import ./wording { plain }

pub view SpeedFields() {
  live need: Text? = match workspace.readiness {
    :ready(_) => none
    :missing => "Enter both the slowest and the fastest speed that you test at."
    :backward => "Enter a slowest speed that's no faster than the fastest."
    :past_top_speed => "Enter speeds up to the tunnel's top speed of {plain(workspace.setup.readings.top_speed)} m/s."
  }

  <fieldset>
    <legend>"Test speeds"</legend>
    for end in End.all { <SpeedField end={end}/> }
    if @need is some(advice) {
      <p class="warning speeds-needed" role="status">{advice}</p>
    }
  </fieldset>
}

// As with a reading, what's typed reaches the study only when it's entered and makes sense.
view SpeedField(end: End) {
  live saved = workspace.current.test_speeds.get(end).map(speed => "{speed}") else ""
  var typed = ""
  var is_refused = false

  task follow_study {
    restart on @saved

    (@typed, @is_refused) = (@saved, false)
  }

  fn commit() {
    speed = read_speed(@typed)
    @is_refused = speed is none and not @typed.is_blank()
    if not @is_refused { workspace.set_test_speed(end, speed) }
  }

  <div>
    <UnitField label={end.label} unit="m/s">
      <input
        inputmode="decimal"
        value={edit @typed}
        aria-invalid={@is_refused}
        on.change={commit()}
      />
    </UnitField>
    if @is_refused {
      <small class="danger" role="alert">
        "Enter a speed in whole tenths, from 0.1 up."
        if not @saved.is_empty() { " Still using {@saved}." }
      </small>
    }
  </div>
}
