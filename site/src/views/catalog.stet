// The table of instruments that the group could buy or borrow.
import fields
import icons { Icon }
import extra/data_table
import widgets/toasts
import ../rules/instrument { Dollars, Instrument }
import ../workspace
import ./instrument_form { InstrumentForm }
import ./wording { accuracy_text, listed, money, range_text }

data Listing {
  id: Int,
  name: Text,
  kind: Text,
  range: Text,
  accuracy: Text,
  terms: Text,
  cost: Dollars,
  chosen_for: Text,
  is_available: Bool,
}

Listing is fields.Fields

fn listing(offered: Instrument) -> Listing {
  lines = workspace.current_plan.lines.filter(line => line.choice?.id == offered.id)
  Listing {
    id: offered.id,
    name: offered.name,
    kind: offered.kind.label,
    range: range_text(offered),
    accuracy: accuracy_text(offered),
    terms: offered.terms.label,
    cost: offered.cost,
    chosen_for: listed(lines.map(line => line.measurement)),
    is_available: offered.is_available,
  }
}

type Editing = new | existing(Instrument)

pub view Catalog() {
  var editing: Editing? = none
  live columns = [
    data_table.column("name", "Instrument"),
    data_table.column("kind", "Measures", filter: true, width: 160),
    data_table.column("range", "Range", sortable: false, width: 125),
    data_table.column("accuracy", "Accuracy", sortable: false),
    data_table.column("terms", "Terms", filter: true, width: 85),
    data_table.column("cost", "Cost", width: 90, numeric: true),
    data_table.column("is_available", "Available", sortable: false, width: 120, searchable: false),
    data_table.actions_column("Actions", width: 88),
  ]

  live listings =
    workspace.setup.instruments.sorted_by(it => (Int(it.kind), it.cost)).map(it => listing(it))
  live table = data_table.table(@listings, row => "{row.id}", @columns, is_paged: false)

  <div class="catalog stack">
    <div class="row">
      <data_table.Search table={@table} label="Search the instruments"/>
      <data_table.Filter table={@table} field="kind"/>
      <data_table.Filter table={@table} field="terms"/>
      <button class="primary end" on.click={@editing = :new}>
        <Icon name={icons.plus}/>"Add an instrument"
      </button>
    </div>
    <data_table.Table
      table={@table}
      label="Instruments"
      class="in-pane"
      empty="There are no instruments yet. Add those that you could buy or borrow."
    >
      view cell(row, field) {
        match field {
          "name" => <NameCell row={row}/>
          "cost" => "{money(row.cost)}"
          "is_available" => <input
            type="checkbox"
            role="switch"
            aria-label="{row.name} is available"
            checked={row.is_available}
            on.change={workspace.set_available(row.id, checked)}
          />
          "actions" => <Actions
            row={row}
            on.edit={@editing = workspace.setup.instrument(row.id).map(it => Editing.existing(it))}
          />
          else => "{@table.cell_text(row, field)}"
        }
      }
    </data_table.Table>
  </div>
  if @editing is some(opened) {
    original: Instrument? = if opened is :existing(it) { it } else { none }
    <InstrumentForm key={original?.id else 0} original={original} on.close={@editing = none}/>
  }
}

view NameCell(row: Listing) {
  <span class="name">
    <b>{row.name}</b>
    if not row.chosen_for.is_empty() {
      <small class="success">"Chosen for {row.chosen_for}"</small>
    }
  </span>
}

view Actions(row: Listing, on.edit) {
  fn remove() {
    toasts.show("Removed {row.name}. Undo brings it back.")
    workspace.remove_instrument(row.id)
  }

  <span class="actions">
    <button class="ghost icon small" aria-label="Edit {row.name}" on.click={on.edit()}>
      <Icon name={icons.pencil}/>
    </button>
    <button class="ghost icon small" aria-label="Remove {row.name}" on.click={remove()}>
      <Icon name={icons.trash_2}/>
    </button>
  </span>
}
