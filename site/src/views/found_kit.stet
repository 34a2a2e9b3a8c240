// The cheapest kit that covers the test speeds, or why there's none.
import ../kit_finder
import ../rules/cheapest_kit { KitRequest }
import ../rules/covering { Goal }
import ../rules/instrument { total_cost }
import ../rules/measurement { Measurement }
import ../rules/speeds { Lineup, trial }
import ../rules/tenths { Tenths }
import ../rules/test_speeds { MetersPerSecond }
import ../workspace
import ./kit_card { KitCard }
import ./save_kit { SaveKit }
import ./shopping_list { ShoppingList }
import ./wording { money, percent, speed_text }

pub view FoundKit(request: KitRequest, dot: Tenths) {
  task search_for_kit {
    restart on request

    await kit_finder.catch_up()
  }

  goal = request.goal

  <section
    class="found"
    aria-label="The cheapest kit"
    tabindex="-1"
    aria-busy={kit_finder.current is none}
  >
    <div role="status">
      match kit_finder.current {
        none => <p class="muted">"Looking for the cheapest kit for {test_speeds_text(goal)}…"</p>
        some(:kit(lineup)) => <p>{kit_text(goal, lineup)}</p>
        some(:unreadable(measurements)) => {
          <p>"No kit covers {test_speeds_text(goal)}."</p>
          for measurement in measurements { <p>{unreadable_text(measurement)}</p> }
        }
        some(:too_slow(slowest, lineup)) => {
          <p>"No kit covers {test_speeds_text(goal)}."</p>
          <p>
            "The lowest slowest speed that has a kit is {speed_text(slowest)} m/s, and that kit is {money(total_cost(lineup))}."
          </p>
          <button on.click={start_at(slowest)}>"Make {speed_text(slowest)} m/s the slowest"</button>
        }
        some(:none_even_at_fastest) => {
          <p>"No kit covers {test_speeds_text(goal)}."</p>
          <p>"Not even {speed_text(goal.speeds.fastest)} m/s alone has a kit."</p>
        }
      }
    </div>
    if kit_finder.found_kit is some(lineup) {
      <ul>
        <KitCard kit={:found(lineup)} dot={dot}>
          <SaveFoundKit request={request} lineup={lineup}/>
        </KitCard>
      </ul>
      <ShoppingList lineup={lineup}/>
    }
  </section>
}

view SaveFoundKit(request: KitRequest, lineup: Lineup) {
  <SaveKit class="small" kit={:found(request, lineup)}/>
}

fn start_at(slowest: Tenths) {
  workspace.set_test_speed(:slowest, MetersPerSecond.units(Int(slowest)))
}

fn unreadable_text(measurement: Measurement) -> Text {
  pinned = workspace.current.pinned(measurement)
    else return "{measurement.label} has no instrument that's available and in range at every test speed."

  lack = if pinned.is_available { "in range at every test speed" } else { "available" }
  "{measurement.label} is pinned to {pinned.name}, which isn't {lack}."
}

fn test_speeds_text(goal: Goal) -> Text {
  (slowest, fastest) = (speed_text(goal.speeds.slowest), speed_text(goal.speeds.fastest))
  if slowest == fastest { "{slowest} m/s" } else { "{slowest} to {fastest} m/s" }
}

fn kit_text(goal: Goal, lineup: Lineup) -> Text {
  error = trial(goal.setup, lineup, goal.speeds.slowest.meters_per_second()).error()
    else panic("a kit that covers the test speeds is in range at the slowest")
  "The cheapest kit for {test_speeds_text(goal)} is {money(total_cost(lineup))}, with ±{percent(error)} at {speed_text(goal.speeds.slowest)} m/s."
}
