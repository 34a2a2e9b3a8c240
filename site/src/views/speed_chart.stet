// Each kit's error against the wind speed, with a slider that picks a speed to look at.
import ../rules/speeds { Lineup, Sweep }
import ../rules/tenths { Tenths, slowest_tried }
import ../workspace
import ./shown_kit { ShownKit }
import ./slider { Slider }
import ./wording { percent, plain }

// The drawing is 100 by 100 and is stretched to fit, so its labels are HTML. It goes up to this
// many times the allowed error.
const headroom = 2.5

live top_speed = workspace.setup.readings.top_speed
live allowed = workspace.setup.readings.allowed_error()

fn x(speed: F64) -> F64 { speed / @top_speed * 100.0 }

fn y(multiple_of_allowed: F64) -> F64 { 100.0 - multiple_of_allowed / headroom * 100.0 }

pub view SpeedChart(kits: [ShownKit], dot: Tenths, on.probe: F64) {
  live speed = dot.meters_per_second()
  live band = workspace.goal.map(
    it => (x(it.speeds.slowest.meters_per_second()), x(it.speeds.fastest.meters_per_second()))
  )

  <figure>
    <figcaption>
      "Each kit's error against wind speed, for as long as its instruments are in range. Drag the dot to pick a speed."
      if @band is not none {
        " " <span class="key">"The band marks the test speeds."</span>
      }
    </figcaption>
    <div class="plot">
      <svg
        viewBox="0 0 100 100"
        preserveAspectRatio="none"
        role="img"
        aria-label="Each kit's error against wind speed"
      >
        <rect class="within" x="0" y={y(1.0)} width="100" height={100.0 - y(1.0)}/>
        if @band is some((left, right)) {
          <rect class="tested" x={left} y="0" width={right - left} height="100"/>
          for side, end in [left, right] key side {
            <line class="tested-end" x1={end} x2={end} y1="0" y2="100"/>
          }
        }
        for tick in ticks(@top_speed) {
          <line class="grid" x1={x(F64(tick))} x2={x(F64(tick))} y1="0" y2="100"/>
        }
        <line class="grid" x1="0" x2="100" y1={y(2.0)} y2={y(2.0)}/>
        <line class="limit-line" x1="0" x2="100" y1={y(1.0)} y2={y(1.0)}/>
        for i, kit in kits key i { <ErrorLine kit={kit}/> }
        <line class="probe" x1={x(@speed)} x2={x(@speed)} y1="0" y2="100"/>
      </svg>
      <span class="level" style.top="{y(2.0)}%">"±{percent(@allowed * 2.0)}"</span>
      <span class="level allowed" style.top="{y(1.0)}%">"±{percent(@allowed)} allowed"</span>
      <Slider
        class="slider"
        aria-label="Wind speed to look at"
        min="0.1"
        max={@top_speed}
        step="0.1"
        position={@speed}
        on.slide={on.probe(value)}
      />
    </div>
    <div class="axis" aria-hidden="true">
      for tick in ticks(@top_speed) if x(F64(tick)) < 90.0 {
        <span style.left="{x(F64(tick))}%">"{tick}"</span>
      }
      <span class="last">"{plain(@top_speed)} m/s"</span>
    </div>
  </figure>
}

view ErrorLine(kit: ShownKit) {
  live lineup = kit.lineup(workspace.setup)
  live drawn = @lineup.map(it => points(it))

  if @drawn is some(drawn) { <polyline class={kit.look()} points={drawn}/> }
}

fn points(lineup: Lineup) -> Text {
  sweep = Sweep(workspace.setup, lineup)
  var drawn = List<Text>()
  for speed in slowest_tried..=sweep.fastest() {
    error = sweep.at(speed).error() else continue

    // A point that's just over the top is kept, so that the line comes in from the edge.
    if error < @allowed * headroom * 1.5 {
      drawn.push("{x(speed.meters_per_second()).to_fixed(2)},{y(error / @allowed).to_fixed(2)}")
    }
  }

  drawn.join(" ")
}

// Round speeds from zero up, and never more than nine of them.
fn ticks(top: F64) -> List<Int> {
  step = [1, 2, 5, 10, 20].first_where(it => F64(it) * 8.0 >= top) else 50
  List.filled_by(top.to_int_clamped(0, 1000) / step + 1, i => i * step)
}

expect ticks(60.0) == [0, 10, 20, 30, 40, 50, 60]
expect ticks(12.5) == [0, 2, 4, 6, 8, 10, 12]
