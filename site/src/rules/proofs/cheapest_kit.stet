// Why the search misses no better kit. Here a kit is its instruments' positions in the list, and a
// rival is one that covers the test speeds. A rival never ranks ahead of a draft that it begins
// with.
part of cheapest_kit

spec fn KitRequest.listed(self, position: Int) -> Instrument { @goal.setup.instruments[position] }

spec fn KitRequest.error_of(self, at: Int, position: Int) -> Int {
  slowest = @goal.speeds.slowest.meters_per_second()
  @listed(position).error(@goal.setup.readings.reading_at(Measurement.all[at], slowest))
}

spec fn KitRequest.is_candidate(self, at: Int, position: Int) -> Bool {
  (entered, measurement) = (@goal.setup.readings, Measurement.all[at])
  0 <= position < @goal.setup.instruments.size
    and @may_use(@listed(position), measurement)
    and @listed(position)
      .covers(entered.reading_at(measurement, @goal.speeds.slowest.meters_per_second()))
    and @listed(position)
      .covers(entered.reading_at(measurement, @goal.speeds.fastest.meters_per_second()))
}

spec fn KitRequest.describes(self, at: Int, candidate: Candidate) -> Bool {
  @is_candidate(at, candidate.position)
    and candidate.cents == @listed(candidate.position).cost.units
    and candidate.error == @error_of(at, candidate.position)
}

spec fn KitRequest.is_shelf(self, at: Int, made: Shelf) -> Bool {
  (at != span or made.least_cents == 0)
    and (every it in made.candidates {
      @describes(at, it) and made.least_cents <= it.cents and made.least_error <= it.error
    })
    and every position in 0..@goal.setup.instruments.size {
      if @is_candidate(at, position) {
        any it in made.candidates { it.position == position }
      }
    }
}

spec fn KitRequest.is_pick(self, positions: [Int]) -> Bool {
  positions.size == measurement_count
    and every at, position in positions { @is_candidate(at, position) }
}

spec fn KitRequest.is_rival(self, positions: [Int]) -> Bool {
  @is_pick(positions) and @goal.is_covered_by(@lineup(positions))
}

spec fn KitRequest.price(self, positions: [Int], at: Int) -> Int {
  if at == span and positions[span] == positions[chord] {
    0
  } else {
    @listed(positions[at]).cost.units
  }
}

spec fn KitRequest.cents_of(self, positions: [Int]) -> Int {
  @price(positions, 0)
    + @price(positions, 1)
    + @price(positions, 2)
    + @price(positions, 3)
    + @price(positions, 4)
    + @price(positions, 5)
}

spec fn KitRequest.square_of(self, positions: [Int]) -> Int {
  @goal.square_at(@lineup(positions), @goal.speeds.slowest)
}

spec fn KitRequest.stands_for(self, positions: [Int], kit: Lineup) -> Bool {
  @cents_of(positions) == cents_for(kit)
    and @square_of(positions) == @goal.square_at(kit, @goal.speeds.slowest)
    and @positions_of(kit) == positions
}

spec fn in_order(positions: [Int]) -> (Int, Int, Int, Int, Int, Int) {
  (positions[0], positions[1], positions[2], positions[3], positions[4], positions[5])
}

spec fn Draft.rank(self) -> (Int, Int, (Int, Int, Int, Int, Int, Int)) {
  (@cents, @square, in_order(@positions))
}

spec fn KitSearch.least_price(self, positions: [Int], picked: Int, at: Int) -> Int {
  if at < picked { @request.price(positions, at) } else { @shelves[at].least_cents }
}

spec fn KitSearch.is_draft(self, draft: Draft, picked: Int) -> Bool {
  0 <= picked <= measurement_count
    and draft.positions.size == measurement_count
    and are_errors(draft.errors)
    and (every at, position in draft.positions {
      if at < picked {
        @request.is_candidate(at, position) and draft.errors[at] == @request.error_of(at, position)
      } else {
        position == 0 and draft.errors[at] == @shelves[at].least_error
      }
    })
    and draft.square == combined_square(draft.errors, @request.goal.setup.sources)
    and draft.cents
      == @least_price(draft.positions, picked, 0)
        + @least_price(draft.positions, picked, 1)
        + @least_price(draft.positions, picked, 2)
        + @least_price(draft.positions, picked, 3)
        + @least_price(draft.positions, picked, 4)
        + @least_price(draft.positions, picked, 5)
}

spec fn KitSearch.is_answer(self, found: Draft) -> Bool {
  @request.is_pick(found.positions)
    and found.cents == @request.cents_of(found.positions)
    and found.square == @request.square_of(found.positions)
    and (not @tries_every_speed or @request.is_rival(found.positions))
}

spec fn KitSearch.is_rival_from(self, rival: [Int], draft: Draft, picked: Int) -> Bool {
  @request.is_rival(rival) and every at in 0..picked { rival[at] == draft.positions[at] }
}

spec fn KitSearch.is_beaten(self, rival: [Int], best: Draft?) -> Bool {
  best is some(found)
    and found.rank() <= (@request.cents_of(rival), @request.square_of(rival), in_order(rival))
}

spec fn improves_on(best: Draft?, earlier: Draft?) -> Bool {
  if earlier is some(was) { best is some(now) and now.rank() <= was.rank() } else { true }
}

spec fn KitSearch.cents_with(self, draft: Draft, at: Int, candidate: Candidate) -> Int {
  is_paid_for = at == span and candidate.position == draft.positions[chord]
  draft.cents - @shelves[at].least_cents + if is_paid_for { 0 } else { candidate.cents }
}

proof fn a_pick_makes_a_draft(
  search: KitSearch,
  draft: Draft,
  at: Int,
  candidate: Candidate,
  next: Draft,
) {
  require at < measurement_count,
    search.is_draft(draft, at),
    search.request.describes(at, candidate)
  require next.positions.size == measurement_count and next.errors.size == measurement_count
  require every i in 0..measurement_count {
    i == at or (next.positions[i] == draft.positions[i] and next.errors[i] == draft.errors[i])
  }

  require next.positions[at] == candidate.position, next.errors[at] == candidate.error
  require next.cents == search.cents_with(draft, at, candidate)
  require next.square
    == square_with(draft.errors, search.request.goal.setup.sources, at, candidate.error)

  claim search.is_draft(next, at + 1)
  claim every rival: List<Int> {
    if search.is_rival_from(rival, next, at + 1) { in_order(next.positions) <= in_order(rival) }
  }

  one_error_changes(draft.errors, next.errors, search.request.goal.setup.sources, at)
}

proof fn a_whole_draft_is_exact(search: KitSearch, draft: Draft) {
  require search.is_draft(draft, measurement_count)

  claim search.request.is_pick(draft.positions)
  claim draft.cents == search.request.cents_of(draft.positions)
  claim draft.square == search.request.square_of(draft.positions)
  claim every rival: List<Int> {
    if search.is_rival_from(rival, draft, measurement_count) { rival == draft.positions }
  }
}

proof fn a_rival_is_no_better(
  search: KitSearch,
  draft: Draft,
  at: Int,
  candidate: Candidate,
  rival: [Int],
) {
  require at < measurement_count,
    search.is_draft(draft, at),
    search.request.describes(at, candidate)
  require search.is_rival_from(rival, draft, at), rival[at] == candidate.position

  spec sources = search.request.goal.setup.sources
  claim square_with(draft.errors, sources, at, candidate.error)
    <= search.request.square_of(rival)
    <= search.room
  claim search.cents_with(draft, at, candidate) <= search.request.cents_of(rival)

  goal = search.request.goal
  least =
    List.filled_by(measurement_count, i => if i == at { candidate.error } else { draft.errors[i] })
  one_error_changes(draft.errors, least, sources, at)
  errors =
    errors_at(goal.setup, search.request.lineup(rival), goal.speeds.slowest.meters_per_second())
  larger_errors_combine_to_more(least, errors, sources)
}

proof fn rivals_are_no_better(search: KitSearch, draft: Draft, at: Int, candidate: Candidate) {
  require at < measurement_count,
    search.is_draft(draft, at),
    search.request.describes(at, candidate)

  claim every rival: List<Int> {
    if search.is_rival_from(rival, draft, at) and rival[at] == candidate.position {
      square_with(draft.errors, search.request.goal.setup.sources, at, candidate.error)
          <= search.request.square_of(rival)
          <= search.room
        and search.cents_with(draft, at, candidate) <= search.request.cents_of(rival)
    }
  } by {
    if search.is_rival_from(rival, draft, at) and rival[at] == candidate.position {
      a_rival_is_no_better(search, draft, at, candidate, rival)
    }
  }
}

proof fn only_lengths_are_shared(kit: Lineup) {
  require every later in 0..measurement_count {
    every earlier in 0..later { kit[earlier].id != kit[later].id or earlier == chord }
  }

  spec for_span = if kit[span].id == kit[chord].id { 0 } else { kit[span].cost.units }
  claim cents_for(kit)
    == kit[0].cost.units
      + kit[1].cost.units
      + kit[2].cost.units
      + kit[3].cost.units
      + kit[4].cost.units
      + for_span
}

proof fn a_pick_is_a_kit(request: KitRequest, positions: [Int]) {
  require request.is_pick(positions)

  claim request.stands_for(positions, request.lineup(positions))
  claim every i, it in request.lineup(positions) { request.allows(it, Measurement.all[i]) }

  // Ids are distinct and kinds differ, so only the chord and the span can have one instrument.
  kit = request.lineup(positions)
  prove every later in 0..measurement_count {
    every earlier in 0..later {
      (kit[earlier].id == kit[later].id)
        == (earlier == chord and later == span and positions[chord] == positions[span])
    }
  }

  only_lengths_are_shared(kit)
}

proof fn an_answer_outranks(search: KitSearch, found: Draft, rival: Lineup) {
  spec request = search.request

  require search.is_answer(found), request.is_met_by(rival)
  require search.is_beaten(request.positions_of(rival), found)

  claim request.ranks_no_lower(request.lineup(found.positions), rival)

  a_pick_is_a_kit(request, found.positions)
  a_kit_is_a_rival(request, rival)
}

proof fn a_kit_is_a_rival(request: KitRequest, kit: Lineup) {
  require request.is_met_by(kit)

  claim request.is_rival(request.positions_of(kit))
    and request.stands_for(request.positions_of(kit), kit)

  positions = request.positions_of(kit)
  prove identical(request.lineup(positions), kit)
  prove request.goal.is_met_at(kit, request.goal.speeds.slowest, request.goal.reserve)
  prove request.goal.is_met_at(kit, request.goal.speeds.fastest, request.goal.reserve)
  a_pick_is_a_kit(request, positions)
}
