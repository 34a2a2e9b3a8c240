// One kit's instruments, and a strip that shows the speeds at which it's good enough.
import ../rules/covering { Coverage }
import ../rules/instrument { distinct, total_cost }
import ../rules/speeds { Fitness, Lineup, Stretch, Sweep, Trial, trial }
import ../rules/tenths { Tenths }
import ../rules/usage { usage_at }
import ../workspace
import ./kit_shares { KitShares }
import ./shared_warning { SharedWarning }
import ./shown_kit { ShownKit }
import ./wording { marked_name, money, percent, speed_text }

pub view KitCard(kit: ShownKit, dot: Tenths, children: view()) {
  live lineup = kit.lineup(workspace.setup)
  live coverage =
    workspace.goal.map(goal => @lineup.map(it => goal.coverage(it)) else Coverage.falls_short)

  <li class={kit.look()}>
    <header>
      <h3>
        {kit.name()} if @lineup is some(found) {
          <span class="cost">" {money(total_cost(found))}"</span>
        }
      </h3>
      if @coverage is some(judged) {
        <div class="judgment">
          <span
            class="badge coverage"
            class.success={judged == :covers}
            class.warning={judged == :uses_reserve}
          >
            {judged.label}
          </span>
        </div>
      }
      <div class="buttons">children()</div>
    </header>
    <SharedWarning chord_id={kit.instrument_id(:chord)} span_id={kit.instrument_id(:span)}/>
    if @lineup is some(found) {
      <Speeds lineup={found} dot={dot}/>
    } else {
      <p class="danger summary">
        "One of its instruments has been removed, or now measures something else."
      </p>
    }
  </li>
}

view Speeds(lineup: Lineup, dot: Tenths) {
  live parts = Sweep(workspace.setup, lineup).stretches()
  live probed = trial(workspace.setup, lineup, dot.meters_per_second())
  live shares = usage_at(workspace.setup, lineup, dot.meters_per_second())
  live names = distinct(lineup).map(it => marked_name(it))

  <p class="findings">
    <strong class="summary">{good_speeds(@parts)}</strong>
    <span class="probed" class.danger={@probed.fitness != :good}>
      "At {speed_text(dot)} m/s: {outcome(@probed, lineup)}"
    </span>
  </p>
  <div class="strip">
    for part in @parts {
      <span
        class.good={part.fitness == :good}
        class.beyond={part.fitness is :out_of_range(_)}
        style.flex-grow={Int(part.last - part.first) + 1}
        data-tip="{reason(part.fitness, lineup)} {between(part)}"
      >
        <b>{reason(part.fitness, lineup)}</b>
      </span>
    }
  </div>
  if @shares is some(shares) { <KitShares shares={shares}/> }
  <small class="names">{@names.join(" · ")}</small>
}

fn between(part: Stretch) -> Text {
  "from {speed_text(part.first)} to {speed_text(part.last)} m/s"
}

fn good_speeds(parts: [Stretch]) -> Text {
  good = parts.filter(part => part.fitness == :good)
  if good.is_empty() { return "Not good enough at any of the tunnel's speeds" }
  "Good {good.map(part => between(part)).join(" and ")}"
}

fn reason(fitness: Fitness, lineup: Lineup) -> Text {
  match fitness {
    :good => "Good enough"
    :too_coarse => "Too coarse"
    :out_of_range(measurement) => "{lineup[Int(measurement)].name} out of range"
  }
}

fn outcome(tried: Trial, lineup: Lineup) -> Text {
  error = tried.error() else return reason(tried.fitness, lineup)
  "±{percent(error)}, {reason(tried.fitness, lineup).lower_ascii()}"
}
