// A choice of the instrument to pin for each measurement.
import ../rules/measurement { Measurement }
import ../workspace
import ./wording { marked_name }

pub view PinFields() {
  <fieldset>
    <legend>
      "Pins " <small class="muted">"for instruments that are built into the tunnel"</small>
    </legend>
    for measurement in Measurement.all { <PinField measurement={measurement}/> }
  </fieldset>
}

view PinField(measurement: Measurement) {
  live pinned = workspace.current.pins[Int(measurement)]
  live choices = workspace.setup.instruments.filter(it => it.kind == measurement.kind)

  <label>
    {measurement.label}
    <select
      aria-label="Pin for {measurement.label}"
      class.pinned={@pinned is not none}
      value={@pinned.map(id => "{id}") else ""}
      on.change={workspace.set_pin(measurement, value.to_int())}
    >
      <option value="">"Not pinned"</option>
      for it in @choices { <option value="{it.id}">{marked_name(it)}</option> }
    </select>
  </label>
}
