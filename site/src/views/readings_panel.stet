// The fields for what the group reads in the tunnel.
import icons { Icon }
import ../rules/entry { Entry }
import ../rules/readings { Flow }
import ../workspace
import ./study_field { StudyField }
import ./wording { plain }

pub view ReadingsPanel() {
  live entered = workspace.setup.readings

  // On a narrow screen the fields fold away, to leave the first screen to the budget.
  var is_unfolded = false

  <aside aria-label="Readings" class.folded={not @is_unfolded}>
    <button class="fold" aria-expanded={@is_unfolded} on.click={@is_unfolded = not @is_unfolded}>
      "Readings at {@entered.speed().to_fixed(1)} m/s"
      if @is_unfolded { <Icon name={icons.chevron_up}/> } else { <Icon name={icons.chevron_down}/> }
    </button>
    <Airfoil/>
    <fieldset>
      <legend>"The drag to tell apart"</legend>
      <EntryField entry={:drag_a}/>
      <EntryField entry={:drag_b}/>
    </fieldset>
    <fieldset>
      <legend>"The air"</legend>
      <EntryField entry={:dynamic_pressure}/>
      <EntryField entry={:air_pressure}/>
      <EntryField entry={:temperature}/>
      <EntryField entry={:top_speed}/>
      <p class="speed">
        "These readings are at " <strong>"{@entered.speed().to_fixed(1)} m/s"</strong> "."
      </p>
      if @entered.speed() > @entered.top_speed {
        <p class="warning" role="alert">"That's faster than the tunnel's top speed."</p>
      }
    </fieldset>
    <fieldset>
      <legend>"The wings"</legend>
      <EntryField entry={:chord}/>
      <EntryField entry={:span}/>
      <label class="across">
        "Boundary layer"
        <select value={@entered.flow} on.change={workspace.set_flow(value)}>
          for flow in Flow.all { <option value={flow.name}>{flow.label}</option> }
        </select>
      </label>
    </fieldset>
  </aside>
}

view EntryField(entry: Entry) {
  <StudyField
    label={entry.label}
    unit={entry.unit}
    saved={plain(entry.get(workspace.setup.readings))}
    advice="Enter a number from {plain(entry.limits.0)} to {plain(entry.limits.1)}."
    accepts={text => entry.read(text) is not none}
    on.enter={if entry.read(value) is some(number) { workspace.enter(entry, number) }}
  />
}

view Airfoil() {
  <svg class="airfoil" viewBox="0 0 260 84" aria-hidden="true">
    <g class="streamlines">
      <path d="M0 12C50 12 70 5 120 6S210 16 260 17"/>
      <path d="M0 27C40 27 56 13 108 15S200 31 260 34"/>
      <path d="M0 40C30 40 40 21 100 23S190 43 260 49"/>
      <path d="M0 53C30 53 44 62 100 61S200 57 260 62"/>
      <path d="M0 68C40 68 60 73 110 72S210 71 260 74"/>
    </g>
    <path
      class="wing"
      d="M46 46C46 35 72 29 104 31S176 43 214 53C176 53 140 54 104 54S46 55 46 46Z"
    />
  </svg>
}
