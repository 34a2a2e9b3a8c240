// The picture behind a slider, which shows what the whole kit would cost at each position.
import ../rules/cost_curve { Step, cost_curve }
import ../rules/instrument { Dollars }
import ../rules/savings { cheapest_saving, is_saving }
import ../rules/spacing { Label, digit_width, room_for, track_places }
import ../rules/split { Part, part_count, whole }
import ../workspace
import ./wording { money }

live curves = List.filled_by(
  part_count,
  part => cost_curve(workspace.setup, workspace.starting_split(part), part),
)

// All the curves are drawn to one scale.
live dearest = @curves.flatten().filter_map(step => step.cost?.units).max() else 0

pub view CostSteps(part: Part) {
  live steps = @curves[part]
  live cost_now = workspace.current_plan.cost()

  <div class="steps" aria-hidden="true">
    for i, step in @steps key i {
      <span
        class.unmet={step.cost is none}
        class.saving={is_saving(step, @cost_now)}
        style.width="{width(step)}%"
      >
        if step.cost is some(cost) {
          <i style.height="{F64(cost.units) * 100.0 / F64(max(@dearest, 1))}%"></i>
        }
      </span>
    }
    for i, price in prices(@steps, @cost_now) key i {
      place = F64(price.label.place) * 100.0 / F64(track_places)
      if price.rank == :flag { <div class="pole" style.left="{place}%"></div> }
      <div
        class="price price-{price.rank.name}"
        style.--place="{place}%"
        style.--reach="{F64(price.label.reach) / F64(digit_width)}ch"
        style.--room="{F64(price.room) / F64(digit_width)}ch"
        style.--step-percent={width(price.step)}
      >
        <b>{price.text}</b>
      </div>
    }
  </div>
}

// There's one more position than there are tenths, since both ends count.
fn width(step: Step) -> F64 { F64(step.last - step.first + 1) * 100.0 / F64(whole + 1) }

// The cheapest solid step's price leads, and always shows. A step of one position is too thin to
// see, so if that's the cheapest, it gets a flag over it, and the cheapest of the wider ones leads.
type Rank = flag | lead | other

// `room` is how wide the track has to be for it to clear the prices that it gives way to.
data Price { step: Step, text: Text, label: Label, rank: Rank, room: Int = 0 }

// No track is wide enough for a narrower step to have room, and drawing their prices slows a drag.
const least_priced_percent = 4.0

fn prices(steps: [Step], cost_now: Dollars?) -> List<Price> {
  cheapest = cheapest_saving(steps, cost_now)
  lead = cheapest_saving(steps.filter(step => step.first < step.last), cost_now)
  all = steps.filter_map(step => {
    rank: Rank = if step == lead { :lead } else if step == cheapest { :flag } else { :other }
    if rank == :other and width(step) < least_priced_percent { return none }
    text = money(try step.cost)
    Price {
      step,
      text,
      label: Label { place: step.first + step.last + 1, reach: reach(text) },
      rank,
    }
  })

  all.map(price => Price { ..price, room: room_among(price, all) })
}

// The page's digits and its dollar sign are all as wide, and a comma or a point is half that.
fn reach(price: Str) -> Int {
  (price.size * digit_width - price.bytes.count(it => it is ',' | '.') * digit_width / 2) / 2
}

fn room_among(price: Price, all: [Price]) -> Int {
  var room = 0
  for other in all {
    if not gives_way(price, other) { continue }
    (own, theirs) = (price.label, other.label)
    room = max(
      room,
      if own.place < theirs.place { room_for(own, theirs) } else { room_for(theirs, own) },
    )
  }

  room
}

// After the lead, a wider step comes first, and then an earlier one.
fn gives_way(price: Price, to: Price) -> Bool {
  match (price.rank, to.rank) {
    (:other, :lead) => true
    (:other, :other) => (width(price.step), to.step.first) < (width(to.step), price.step.first)
    else => false
  }
}
