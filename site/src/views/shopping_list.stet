// What to buy and what to borrow for a kit.
import fields
import extra/data_table
import ../rules/instrument { Dollars, Terms, distinct, total_cost }
import ../rules/measurement { Measurement }
import ../rules/speeds { Lineup }
import ./wording { listed, money }

data Item { id: Int, name: Text, measures: Text, terms: Text, price: Dollars }

Item is fields.Fields

pub view ShoppingList(lineup: Lineup) {
  live columns = [
    data_table.column("name", "Instrument", sortable: false),
    data_table.column("measures", "Measures", sortable: false),
    data_table.column("terms", "Terms", sortable: false, width: 100),
    data_table.column("price", "Price", sortable: false, width: 120, numeric: true),
  ]

  live items = distinct(lineup).map(it => Item {
    id: it.id,
    name: it.name,
    measures: listed(Measurement.all.filter(measurement => lineup[Int(measurement)].id == it.id)),
    terms: it.terms.label,
    price: it.cost,
  })

  live table = data_table.table(@items, row => "{row.id}", @columns)

  fn total(terms: Terms) -> Text { money(total_cost(lineup.filter(it => it.terms == terms))) }

  <data_table.Table table={@table} label="Shopping list" class="in-pane">
    view cell(row, field) {
      if field == "price" { "{money(row.price)}" } else { "{@table.cell_text(row, field)}" }
    }
  </data_table.Table>
  <p class="totals">
    <strong>{total(:buy)}</strong> " to buy and " <strong>{total(:borrow)}</strong> " to borrow"
  </p>
}
