// The fields for the slowest and the fastest speed that the group tests at.
import ../rules/test_speeds { End, read_speed }
import ../workspace
import ./study_field { StudyField }
import ./wording { plain }

pub view SpeedFields() {
  live need: Text? = match workspace.readiness {
    :ready(_) => none
    :missing => "Enter both the slowest and the fastest speed that you test at."
    :backward => "Enter a slowest speed that's no faster than the fastest."
    :past_top_speed => "Enter speeds up to the tunnel's top speed of {plain(workspace.setup.readings.top_speed)} m/s."
  }

  <fieldset>
    <legend>"Test speeds"</legend>
    for end in End.all { <SpeedField end={end}/> }
    if @need is some(advice) {
      <p class="warning speeds-needed" role="status">{advice}</p>
    }
  </fieldset>
}

// A blank field takes the speed away.
view SpeedField(end: End) {
  <StudyField
    label={end.label}
    unit="m/s"
    inputmode="decimal"
    saved={workspace.current.test_speeds.get(end).map(speed => "{speed}") else ""}
    advice="Enter a speed in whole tenths, from 0.1 up."
    accepts={text => text.is_blank() or read_speed(text) is not none}
    on.enter={workspace.set_test_speed(end, read_speed(value))}
  />
}
