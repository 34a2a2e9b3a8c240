// The search for the cheapest kit that covers the test speeds. It picks an instrument for each
// measurement in turn, and drops a draft as soon as no way of finishing it could win.
import ./combining {
  are_errors, combined_square, contributions, larger_errors_combine_to_more, linked_total,
  one_error_changes, square_with,
}
import ./covering { Goal }
import ./instrument { Instrument, cents_for, has_distinct_ids }
import ./measurement { Measurement, measurement_count }
import ./pins { Pins }
import ./ppm { Ppm }
import ./speeds { Lineup, errors_at }

part proofs/cheapest_kit

pub type KitRequest { pub readonly goal: Goal, pub readonly pins: Pins }
  claim has_distinct_ids(@goal.setup.instruments)

pub fn KitRequest.new(take goal: Goal, take pins: Pins) -> KitRequest {
  proved require has_distinct_ids(goal.setup.instruments)

  KitRequest { goal, pins }
}

// It's listed, available and of the right kind, and no other is pinned for the measurement.
pub spec fn KitRequest.allows(self, offered: Instrument, measurement: Measurement) -> Bool {
  (any it in @goal.setup.instruments { identical(it, offered) })
    and offered.kind == measurement.kind
    and offered.is_available
    and if @pins[Int(measurement)] is some(id) { offered.id == id } else { true }
}

pub spec fn KitRequest.is_met_by(self, kit: Lineup) -> Bool {
  (every i, it in kit { @allows(it, Measurement.all[i]) }) and @goal.is_covered_by(kit)
}

pub spec fn KitRequest.has_no_kit(self) -> Bool {
  every kit: Lineup { not @is_met_by(kit) }
}

// Where the kit's instruments come in the list.
spec fn KitRequest.positions_of(self, kit: Lineup) -> List<Int> {
  List.filled_by(measurement_count, i => {
    @goal.setup.instruments.find_where(it => it.id == kit[i].id) else 0
  })
}

// The cheaper kit wins, then the one with less error at the slowest speed, then the first listed.
spec fn KitRequest.ranks_no_lower(self, kit: Lineup, rival: Lineup) -> Bool {
  slowest = @goal.speeds.slowest
  (cents_for(kit), @goal.square_at(kit, slowest), @positions_of(kit))
    <= (cents_for(rival), @goal.square_at(rival, slowest), @positions_of(rival))
}

pub spec fn KitRequest.is_best_met_by(self, kit: Lineup) -> Bool {
  @is_met_by(kit) and every rival: Lineup {
    if @is_met_by(rival) { @ranks_no_lower(kit, rival) }
  }
}

pub fn KitRequest.may_use(self, offered: Instrument, measurement: Measurement) -> Bool {
  pin = @pins[Int(measurement)]
  offered.kind == measurement.kind and offered.is_available and (pin is none or pin == offered.id)
}

// Errors are largest at the slowest speed, and readings are most extreme at the two ends, so a kit
// that passes there covers the rest. Only a float's rounding can spoil that, and then the search is
// done again with every speed tried.
pub fn cheapest_kit(request: KitRequest) -> Lineup? {
  claim match result {
    some(found) => request.is_best_met_by(found)
    none => request.has_no_kit()
  }

  proposed = try search_for_kit(request, tries_every_speed: false)
  if request.goal.coverage(proposed) == :covers { return proposed }
  search_for_kit(request, tries_every_speed: true)
}

// `position` is its place in the list of instruments, and `error` is at the slowest speed.
data Candidate { position: Int, cents: Int, error: Ppm }

// The candidates for one measurement, and the least that any adds to a kit's cost and its error.
data Shelf { candidates: List<Candidate>, least_cents: Int, least_error: Ppm }

// A kit whose first few instruments have been picked. Each of the rest is counted as having its
// shelf's least cost and error, and the first position, so finishing a draft never improves it.
data Draft { cents: Int, square: Int, positions: List<Int>, errors: List<Int> }

fn Draft.beats(self, other: Draft) -> Bool {
  proved require @positions.size == measurement_count and other.positions.size == measurement_count

  claim result == (@rank() < other.rank())

  if @cents != other.cents { return @cents < other.cents }
  if @square != other.square { return @square < other.square }
  @positions < other.positions
}

type KitSearch { request: KitRequest, tries_every_speed: Bool, shelves: List<Shelf>, room: Int }
  claim @shelves.size == measurement_count and @room == @request.goal.room()
  claim every at, it in @shelves { @request.is_shelf(at, it) }

const chord = Int(Measurement.chord)
const span = Int(Measurement.span)

fn search_for_kit(request: KitRequest, tries_every_speed: Bool) -> Lineup? {
  claim if result is some(found) {
    (every i, it in found { request.allows(it, Measurement.all[i]) })
      and (not tries_every_speed or request.goal.is_covered_by(found))
  }

  claim every rival: Lineup {
    if request.is_met_by(rival) {
      result is some(found) and request.ranks_no_lower(found, rival)
    }
  }

  prove every rival: Lineup {
    if request.is_met_by(rival) { request.is_rival(request.positions_of(rival)) }
  } by {
    if request.is_met_by(rival) { a_kit_is_a_rival(request, rival) }
  }

  var shelves = List<Shelf>()
  for measurement in Measurement.all { shelves.push(try shelf(request, measurement)) }
  errors: List<Int> = shelves.map(it => it.least_error)
  blank = Draft {
    cents: shelves.sum(it => it.least_cents),
    square: contributions(errors, request.goal.setup.sources).sum(),
    positions: List.filled(measurement_count, 0),
    errors,
  }

  room = request.goal.room()
  var best: Draft? = none
  search = KitSearch { request, tries_every_speed, shelves, room }
  search.finish(blank, 0, edit best)
  winner = try best
  proof a_pick_is_a_kit(request, winner.positions)
  prove every rival: Lineup {
    if request.is_met_by(rival) {
      request.ranks_no_lower(request.lineup(winner.positions), rival)
    }
  } by {
    if request.is_met_by(rival) { an_answer_outranks(search, winner, rival) }
  }

  request.lineup(winner.positions)
}

// This is none if the measurement has no candidate.
fn shelf(request: KitRequest, measurement: Measurement) -> Shelf? {
  claim match result {
    some(made) => request.is_shelf(Int(measurement), made)
    none => every position: Int { not request.is_candidate(Int(measurement), position) }
  }

  Goal { setup, speeds, .. } = request.goal
  slowest = setup.readings.reading_at(measurement, speeds.slowest.meters_per_second())
  fastest = setup.readings.reading_at(measurement, speeds.fastest.meters_per_second())
  var candidates = List<Candidate>()
  for position, it in setup.instruments {
    invariant every made in candidates { request.describes(Int(measurement), made) }

    if request.may_use(it, measurement) and it.covers(slowest) and it.covers(fastest) {
      candidates.push(Candidate { position, cents: it.cost.units, error: it.error(slowest) })
    }
  }

  // Trying the cheap ones first finds a good kit early, which rules out more of the rest.
  candidates.sort_by(it => (it.cents, it.error))
  least_error = try candidates.map(it => it.error).min()

  // The span costs nothing if the chord's instrument reads it too.
  least_cents = if measurement == :span { 0 } else { try candidates.map(it => it.cents).min() }
  Shelf { candidates, least_cents, least_error }
}

// Tries every way to finish a draft, from the measurement `at` on.
fn KitSearch.finish(self, draft: Draft, at: Int, edit best: Draft?) {
  proved require @is_draft(draft, at)
  proved require if best is some(found) {
    @is_answer(found) and (at < measurement_count or draft.rank() < found.rank())
  }

  claim if best is some(found) { @is_answer(found) }
  claim improves_on(best, old best)
  claim every rival: List<Int> {
    if @is_rival_from(rival, draft, at) { @is_beaten(rival, best) }
  }

  if at == measurement_count {
    proof a_whole_draft_is_exact(self, draft)
    if @tries_every_speed and @request.goal.coverage(@request.lineup(draft.positions)) != :covers {
      return
    }

    best = draft
    return
  }

  // The loop can run millions of times, so what doesn't depend on the candidate is done first.
  total = linked_total(draft.errors, @request.goal.setup.sources, at)
  (partners, others) = (total - draft.errors[at], draft.square - total * total)
  other_cents = draft.cents - @shelves[at].least_cents
  loosest = if others > @room { -1 } else { (@room - others).isqrt() - partners }
  paid_for = if at == span { draft.positions[chord] } else { -1 }
  var next = copy draft
  for tried, candidate in @shelves[at].candidates {
    invariant improves_on(best, old best) and if best is some(found) { @is_answer(found) }
    invariant every rival: List<Int> {
      if @is_rival_from(rival, draft, at)
          and any it in @shelves[at].candidates[..tried] { it.position == rival[at] } {
        @is_beaten(rival, best)
      }
    }

    proof rivals_are_no_better(self, draft, at, candidate)
    if candidate.error > loosest { continue }
    cents = other_cents + if candidate.position == paid_for { 0 } else { candidate.cents }
    if best is some(found) and cents > found.cents { continue }
    next.cents = cents
    next.square = others + (partners + candidate.error) * (partners + candidate.error)
    next.positions[at] = candidate.position
    next.errors[at] = candidate.error
    proof a_pick_makes_a_draft(self, draft, at, candidate, next)
    if best is some(found) and not next.beats(found) { continue }
    @finish(next, at + 1, edit best)
  }
}

fn KitRequest.lineup(self, positions: [Int]) -> Lineup {
  require positions.size == measurement_count
  require every position in positions { 0 <= position < @goal.setup.instruments.size }

  claim every i, it in result { identical(it, @goal.setup.instruments[positions[i]]) }

  List.filled_by(measurement_count, i => @goal.setup.instruments[positions[i]])
}
