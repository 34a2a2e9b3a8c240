// What the latest adjustment has demanded of the other measurements, and what that has cost.
import ../rules/instrument { Instrument, distinct }
import ../rules/plan { Plan }
import ../rules/split { part_label }
import ../rules/trade_off { exceptions }
import ../workspace { Move }
import ./wording { listed, money, tenths }

pub view TradeOff() {
  <p class="trade-off gist" class.moved={workspace.latest_move is not none} role="status">
    if workspace.latest_move is some(move) and workspace.earlier_plan is some(before) {
      <strong>{what_moved(move, before)}</strong> " {what_it_costs(before, workspace.current_plan)}"
    } else {
      <strong>"Drag a slider to give one measurement more of the error."</strong>
      " The rest tighten to make up for it."
    }
  </p>
  <p class="trade-off swaps">
    if workspace.earlier_plan is some(before) {
      {what_is_swapped(before, workspace.current_plan)}
    } else {
      "The steps behind a slider are the kit's cost. Solid ones would save money, and hatching has no kit."
    }
  </p>
}

fn what_moved(move: Move, before: Plan) -> Text {
  match move.cause {
    :evening => "The unlocked measurements now have even shares."
    :cheapest_split => "This is the cheapest split."
    :loading(kit_name) => "These are the shares that {kit_name} was saved with."
    :slider(part) => {
      (from, to) = (move.from.shares[part], workspace.current_split.shares[part])
      effect = if to > from { "tightens" } else { "loosens" }
      odd = exceptions(before, workspace.current_plan, part, to > from)
      rest = if odd.is_empty() { "the rest" } else { "all but {listed(odd)}" }
      "Taking {part_label(part).lower_ascii()} from {tenths(from)}% to {tenths(to)}% {effect} {rest}."
    }
  }
}

fn what_it_costs(before: Plan, after: Plan) -> Text {
  now = after.cost() else return "Nothing is good enough for {listed(after.unmet())}."
  was = before.cost() else return "There's now a whole kit, for {money(now)}."
  if now > was { return "The kit costs {money(now - was)} more." }
  if now < was { return "The kit costs {money(was - now)} less." }
  "The kit costs the same."
}

fn what_is_swapped(before: Plan, after: Plan) -> Text {
  (added, dropped) = (only_in(after, before), only_in(before, after))
  var sentences = List<Text>()
  if not added.is_empty() { sentences.push("In: {priced(added)}.") }
  if not dropped.is_empty() { sentences.push("Out: {priced(dropped)}.") }
  if sentences.is_empty() { "The instruments are the same." } else { sentences.join(" ") }
}

fn only_in(first: Plan, second: Plan) -> List<Instrument> {
  distinct(first.chosen()).filter(it => not second.chosen().has(it))
}

fn priced(instruments: [Instrument]) -> Text {
  instruments.map(it => "{it.name} ({money(it.cost)})").join(", ")
}
