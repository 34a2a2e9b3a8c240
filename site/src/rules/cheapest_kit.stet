// The search for the cheapest kit that covers the test speeds. It picks an instrument for each
// measurement in turn, and drops a draft as soon as no way of finishing it could win.
import ./combining { linked_total, contributions }
import ./covering { Goal }
import ./instrument { Instrument }
import ./measurement { Measurement, measurement_count }
import ./pins { Pins }
import ./ppm { Ppm }
import ./speeds { Lineup }
import ./test_speeds { from_tenths }

pub data Request { goal: Goal, pins: Pins }

pub fn Request.may_use(self, offered: Instrument, measurement: Measurement) -> Bool {
  pin = @pins[Int(measurement)]
  offered.kind == measurement.kind and offered.is_available and (pin is none or pin == offered.id)
}

// Errors are largest at the slowest speed, and readings are most extreme at the two ends, so a kit
// that passes there covers the rest. Only a float's rounding can spoil that, and then the search is
// done again with every speed tried.
pub fn cheapest_kit(request: Request) -> Lineup? {
  proposed = try best_kit(request, tries_every_speed: false)
  if request.goal.coverage(proposed) == :covers { return proposed }
  best_kit(request, tries_every_speed: true)
}

// `position` is its place in the list of instruments, and `error` is at the slowest speed.
data Candidate { position: Int, cents: Int, error: Ppm }

// The candidates for one measurement, and the least that any adds to a kit's cost and its error.
data Shelf { candidates: List<Candidate>, least_cents: Int, least_error: Ppm }

// A kit whose first few instruments have been picked. Each of the rest is counted as having its
// shelf's least cost and error, and the first position, so finishing a draft never improves it.
data Draft { cents: Int, square: Int, positions: List<Int>, errors: List<Int> }

fn Draft.beats(self, other: Draft) -> Bool {
  if @cents != other.cents { return @cents < other.cents }
  if @square != other.square { return @square < other.square }
  @positions < other.positions
}

data Search { request: Request, tries_every_speed: Bool, shelves: List<Shelf>, room: Int }

const chord = Int(Measurement.chord)
const span = Int(Measurement.span)

fn best_kit(request: Request, tries_every_speed: Bool) -> Lineup? {
  var shelves = List<Shelf>()
  for measurement in Measurement.all { shelves.push(try shelf(request, measurement)) }
  errors: List<Int> = shelves.map(it => it.least_error)
  blank = Draft {
    cents: shelves.sum(it => it.least_cents),
    square: contributions(errors, request.goal.setup.sources).sum(),
    positions: List.filled(measurement_count, 0),
    errors,
  }

  room = request.goal.room(request.goal.reserve)
  var best: Draft? = none
  Search { request, tries_every_speed, shelves, room }.finish(blank, 0, edit best)
  request.lineup((try best).positions)
}

// This is none if the measurement has no candidate.
fn shelf(request: Request, measurement: Measurement) -> Shelf? {
  Goal { setup, speeds, .. } = request.goal
  slowest = setup.readings.reading_at(measurement, from_tenths(speeds.slowest))
  fastest = setup.readings.reading_at(measurement, from_tenths(speeds.fastest))
  var candidates = List<Candidate>()
  for position, it in setup.instruments {
    if request.may_use(it, measurement) and it.covers(slowest) and it.covers(fastest) {
      candidates.push(Candidate { position, cents: it.cost.units, error: it.error(slowest) })
    }
  }

  // Trying the cheap ones first finds a good kit early, which rules out more of the rest.
  candidates.sort_by(it => (it.cents, it.error))
  least_error = try candidates.map(it => it.error).min()

  // The span costs nothing if the chord's instrument reads it too.
  least_cents = if measurement == :span { 0 } else { try candidates.map(it => it.cents).min() }
  Shelf { candidates, least_cents, least_error }
}

// Tries every way to finish a draft, from the measurement `at` on.
fn Search.finish(self, draft: Draft, at: Int, edit best: Draft?) {
  if at == measurement_count {
    if @tries_every_speed and @request.goal.coverage(@request.lineup(draft.positions)) != :covers {
      return
    }

    best = draft
    return
  }

  // The loop can run millions of times, so what doesn't depend on the candidate is done first.
  pooled = linked_total(draft.errors, @request.goal.setup.sources, at)
  (partners, others) = (pooled - draft.errors[at], draft.square - pooled * pooled)
  other_cents = draft.cents - @shelves[at].least_cents
  if others > @room { return }
  loosest = (@room - others).isqrt() - partners
  paid_for = if at == span { draft.positions[chord] } else { -1 }
  var next = copy draft
  for candidate in @shelves[at].candidates {
    if candidate.error > loosest { continue }
    cents = other_cents + if candidate.position == paid_for { 0 } else { candidate.cents }
    if best is some(found) and cents > found.cents { continue }
    next.cents = cents
    next.square = others + (partners + candidate.error) * (partners + candidate.error)
    next.positions[at] = candidate.position
    next.errors[at] = candidate.error
    if best is some(found) and not next.beats(found) { continue }
    @finish(next, at + 1, edit best)
  }
}

fn Request.lineup(self, positions: [Int]) -> Lineup {
  List.filled_by(measurement_count, i => @goal.setup.instruments[positions[i]])
}
