// The button that saves a kit, and asks for its name.
import icons { Icon }
import widgets/toasts
import ../rules/instrument { Name }
import ../rules/kit { Kit }
import ../rules/study { KitToSave }
import ../workspace
import ./kit_naming { KitNaming }

pub view SaveKit(kit: KitToSave, ...button) {
  var is_naming = false
  live is_whole = kit != :budgets or workspace.current_plan.cost() is not none
  live saved_as = match kit {
    :budgets => workspace.saved_as
    :found(_, lineup) => workspace.current.kit_with(lineup)
  }

  // Otherwise the name would go to a kit that had taken this one's place behind the dialog.
  task close_on_answer {
    run while @is_naming and kit == :budgets

    seen = workspace.current_split
    await until workspace.current_split != seen and workspace.changed_by == :split_search
    toasts.show("The search has changed the budget's kit, so nothing was saved.", kind: :warning)
    @is_naming = false
  }

  fn save(name: Name) {
    match workspace.save_kit(name, kit) {
      :saved_already | :outdated => toasts.show(refusal(kit), kind: :warning)
      // Nothing is saved if the kit isn't whole, so this is wrong then (README.md, Limits).
      :saved | :not_whole => toasts.show(confirmation(kit, name), kind: :success)
    }
  }

  <button disabled={not @is_whole or @saved_as is not none} on.click={@is_naming = true} ...>
    if @saved_as is some(saved) {
      <Icon name={icons.check}/>{saved_label(kit, saved)}
    } else {
      <Icon name={icons.bookmark}/>{title(kit)}
    }
  </button>
  if @is_naming and @is_whole {
    <KitNaming
      key="new"
      title={title(kit)}
      suggestion="Kit {workspace.current.kits.size + 1}"
      on.name={save(value)}
      on.close={@is_naming = false}
    />
  }
}

table title(kit: KitToSave) -> Str {
  :budgets     => "Save the budget's kit"
  :found(_, _) => "Save the cheapest kit"
}

table refusal(kit: KitToSave) -> Str {
  :budgets     => "Another tab has saved these instruments already."
  :found(_, _) => "Another tab has changed the study, so nothing was saved."
}

fn saved_label(kit: KitToSave, saved: Kit) -> Text {
  if kit == :budgets { "Budget's kit saved" } else { "Saved as {saved.name}" }
}

fn confirmation(kit: KitToSave, name: Name) -> Text {
  if kit == :budgets { "Saved {name} under Wind speeds." } else { "Saved {name}." }
}
