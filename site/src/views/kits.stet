// The saved kits, and the wind speeds at which each is good enough.
import icons { Icon }
import widgets/toasts
import ../kit_finder
import ../rules/kit { Kit }
import ../rules/speeds { Lineup }
import ../rules/tenths { nearest_tried }
import ../workspace
import ./found_kit { FoundKit }
import ./kit_card { KitCard }
import ./kit_naming { KitNaming }
import ./pin_fields { PinFields }
import ./shown_kit { ShownKit }
import ./speed_chart { SpeedChart }
import ./speed_fields { SpeedFields }

pub view Kits(on.load) {
  // Until it's moved, the dot follows the readings' speed.
  var picked_speed: F64? = none
  live entered = workspace.setup.readings
  live dot = nearest_tried(@picked_speed else @entered.speed(), @entered.top_speed)
  live unsaved = if workspace.saved_as is none {
    Lineup.of(workspace.current_plan.chosen())
  } else {
    none
  }

  <div class="requirements"><SpeedFields/><PinFields/></div>
  <SpeedChart kits={charted(@unsaved)} dot={@dot} on.probe={@picked_speed = value}/>
  if workspace.kit_request is some(request) { <FoundKit request={request} dot={@dot}/> }
  <ul class="kits">
    if @unsaved is some(lineup) { <KitCard kit={:unsaved(lineup)} dot={@dot}></KitCard> }
    for saved in workspace.current.kits {
      <KitCard kit={:saved(saved)} dot={@dot}>
        <KitButtons saved={saved} on.load={on.load()}/>
      </KitCard>
    }
  </ul>
  if workspace.current.kits.is_empty() {
    <p class="empty">
      "No kits are saved. Set the shares under Budget, and then press Save the budget's kit."
    </p>
  }
}

// Later lines are drawn over earlier ones.
fn charted(unsaved: Lineup?) -> List<ShownKit> {
  var kits = workspace.current.kits.map(saved => ShownKit.saved(saved))
  if unsaved is some(lineup) { kits.push(:unsaved(lineup)) }
  if kit_finder.found_kit is some(lineup) { kits.push(:found(lineup)) }
  kits
}

view KitButtons(saved: Kit, on.load) {
  var is_renaming = false

  fn load() {
    workspace.load_shares(saved)
    on.load()
  }

  fn remove() {
    toasts.show("Removed {saved.name}. Undo brings it back.")
    workspace.remove_kit(saved.id)
  }

  if saved.split is not none {
    <button class="ghost small" aria-label="Load shares of {saved.name}" on.click={load()}>
      "Load shares"
    </button>
  }
  <button class="ghost icon small" aria-label="Rename {saved.name}" on.click={@is_renaming = true}>
    <Icon name={icons.pencil}/>
  </button>
  <button class="ghost icon small" aria-label="Remove {saved.name}" on.click={remove()}>
    <Icon name={icons.trash_2}/>
  </button>
  if @is_renaming {
    <KitNaming
      key={saved.id}
      title="Rename the kit"
      suggestion={saved.name}
      on.name={workspace.rename_kit(saved.id, value)}
      on.close={@is_renaming = false}
    />
  }
}
