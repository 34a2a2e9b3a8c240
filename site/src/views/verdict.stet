// Whether the chosen instruments can tell the wings apart, in words and as error bars.
import ../rules/measurement { Measurement }
import ../rules/readings { Readings }
import ../workspace
import ./wording { figures, figures_to_tell, listed, money, percent }

pub view Verdict() {
  live entered = workspace.setup.readings
  live chosen = workspace.current_plan
  live unreadable = Measurement.all.filter(it => not workspace.setup.is_readable(it))
  live allowed = "±{percent(@entered.allowed_error())}"

  <section class="verdict" class.failing={@chosen.cost() is none}>
    <div role="status">
      if workspace.setup.allowed() == 0 {
        <h2>"These wings have the same drag"</h2>
        <p>"No instrument can tell them apart. Enter the drag that you expect from each."</p>
      } else if @chosen.cost() is some(cost) {
        <h2>"A " <strong>"{money(cost)} kit"</strong> " tells the wings apart"</h2>
        <p>
          "It finds each drag coefficient to ±{percent(@chosen.error)}. The error bars would touch at {@allowed}, so that's the error there is to share."
        </p>
      } else if workspace.setup.instruments.is_empty() {
        <h2>"There are no instruments yet"</h2>
        <p>"Under Instruments, add those that you could buy or borrow."</p>
      } else if not @unreadable.is_empty() {
        <h2>"A reading has no instrument"</h2>
        <p>
          "Nothing on offer can read {listed(@unreadable)}. Check the readings, or add an instrument whose range covers them."
        </p>
      } else if workspace.hopeless_error is some(best) {
        count = figures_to_tell(@entered.allowed_error() * 100.0, [best * 100.0])
        <h2>"No kit can tell these wings apart"</h2>
        <p>
          "At {@entered.speed().to_fixed(1)} m/s, the best available instruments give ±{percent(best, count)}, and only ±{percent(@entered.allowed_error(), count)} is allowed. Add a better instrument, or see under Wind speeds whether running faster is enough."
        </p>
      } else {
        <h2>"{@chosen.unmet().size.with_noun("share is", "shares are")} too tight to meet"</h2>
        <p>
          "Give {listed(@chosen.unmet())} more of the {@allowed} that's allowed, or add a better instrument."
        </p>
      }
    </div>
    <ErrorBars
      entered={@entered}
      error={if @chosen.cost() is none { none } else { @chosen.error }}
    />
  </section>
}

const width = 400.0
const side_margin = 20.0

// The two allowed bands meet in the middle, and fill the picture between them.
view ErrorBars(entered: Readings, error: F64?) {
  live allowed = entered.allowed_error()
  live lowest = min(entered.drag_a, entered.drag_b) * (1.0 - @allowed)
  live highest = max(entered.drag_a, entered.drag_b) * (1.0 + @allowed)

  fn x(drag: F64) -> F64 {
    if @highest <= @lowest { return width / 2.0 }
    side_margin + (drag - @lowest) / (@highest - @lowest) * (width - 2.0 * side_margin)
  }

  <svg
    viewBox="0 0 {width} 92"
    role="img"
    aria-label="The two wings' drag coefficients, with error bars"
  >
    for (name, drag, y) in [("A", entered.drag_a, 30.0), ("B", entered.drag_b, 62.0)] key name {
      (left, right) = (x(drag * (1.0 - @allowed)), x(drag * (1.0 + @allowed)))
      <rect class="allowed" x={left} y={y - 11.0} width={right - left} height="22" rx="3"/>
      if error is some(found) {
        (from, to) = (x(drag * (1.0 - found)), x(drag * (1.0 + found)))
        <line class="error-bar" x1={from} x2={to} y1={y} y2={y}/>
        for side, end in [from, to] key side { <line x1={end} x2={end} y1={y - 6.0} y2={y + 6.0}/> }
      }
      <circle cx={x(drag)} cy={y} r="4.5"/>
      <text x={x(drag).clamp(70.0, width - 70.0)} y={if name == "A" { 12.0 } else { 88.0 }}>
        "Wing {name}: Cd {figures(entered.drag_coefficient(drag), count: 4)}"
      </text>
    }
  </svg>
}
