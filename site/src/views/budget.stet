// The budget: every part's share, and the limit and the instrument that follow from it.
import ../rules/combining { Source }
import ../rules/measurement { Measurement }
import ../rules/plan { Line }
import ../rules/split { reserve }
import ../workspace
import ./choice { Choice }
import ./share_bars { ShareBars }
import ./share_control { ShareControl }
import ./shared_warning { SharedWarning }
import ./trade_off { TradeOff }
import ./wording { figures, plus_minus, row_figures }

pub view Budget() {
  <ShareBars/>
  <div class="headings" aria-hidden="true">
    <span>"Measurement"</span>
    <span>"Share of the error, over the kit's cost at each share"</span>
    <span>"Must be within"</span>
    <span>"Cheapest instrument for that"</span>
  </div>
  <ul class="lines">
    for line in workspace.current_plan.lines { <MeasurementLine line={line}/> }
    <li class="part-{reserve}">
      <div class="about"><h3>"Reserve"</h3></div>
      <ShareControl part={reserve}/>
      <p class="reserve-note">"Unused allowance, kept for errors that nobody foresaw."</p>
    </li>
  </ul>
  <SharedWarning chord_id={chosen_id(:chord)} span_id={chosen_id(:span)}/>
  <TradeOff/>
}

fn chosen_id(measurement: Measurement) -> Int? {
  workspace.current_plan.lines[Int(measurement)].choice?.id
}

view MeasurementLine(line: Line) {
  live measurement = line.measurement
  live setup = workspace.setup
  live strength = @setup.readings.sensitivity(@measurement).abs().to_fixed(2)
  live figure_count = row_figures(@setup, line)

  <li class="part-{Int(@measurement)}">
    <div class="about">
      <h3>
        {@measurement.label}
        <small
          class="strength"
          tabindex="0"
          data-tip="An error of 1% here is one of {@strength}% in the answer."
        >
          "×{@strength}"
        </small>
      </h3>
      <SourceChoice measurement={@measurement}/>
    </div>
    <ShareControl part={Int(@measurement)}/>
    <div class="limit">
      <strong>
        {plus_minus(@setup.tolerance(@measurement, line.allowance), @measurement, @figure_count)}
      </strong>
      if workspace.earlier_plan is some(before) {
        was = before.lines[Int(@measurement)].allowance
        if was != line.allowance {
          direction = if line.allowance > was { "up" } else { "down" }
          <small>
            "{direction} from ±{figures(@setup.tolerance(@measurement, was), @figure_count)}"
          </small>
        }
      }
    </div>
    <Choice line={line} figure_count={@figure_count}/>
  </li>
}

view SourceChoice(measurement: Measurement) {
  live source = workspace.setup.sources[Int(measurement)]

  <select
    aria-label="Source of error for {measurement.label}"
    class.linked={@source != :independent}
    value={@source}
    on.change={workspace.set_source(measurement, value)}
  >
    for option in Source.all { <option value={option.name}>{option.label}</option> }
  </select>
}
