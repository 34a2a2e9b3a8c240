// Why a step's cost is right at the positions that weren't priced.
part of cost_curve

proof fn the_cost_holds_between(
  setup: Setup,
  split: Split,
  part: Part,
  first: Int,
  share: Int,
  last: Int,
) {
  require first <= share <= last

  claim if split.moved(part, first) returns from
      and split.moved(part, last) returns to
      and Plan(setup, from) returns made
      and made.cost() returns cost {
    if keeps_its_choices(setup, made, from, to) { is_cost_at(setup, split, part, share, cost) }
  }

  if split.moved(part, first) returns from
      and split.moved(part, last) returns to
      and split.moved(part, share) returns there
      and Plan(setup, from) returns made
      and Plan(setup, there) returns other {
    if keeps_its_choices(setup, made, from, to) {
      prove every i in 0..part_count { is_between(from, there, to, i) } by {
        if i != part {
          loosening_one_tightens_the_rest(split, part, first, share, i)
          loosening_one_tightens_the_rest(split, part, share, last, i)
        }
      }

      prove every i in 0..measurement_count { made.lines[i].choice == other.lines[i].choice } by {
        the_choice_holds_between(
          setup,
          Measurement.all[i],
          made.lines[i],
          other.lines[i],
          from,
          there,
          to,
        )
      }

      same_choices_cost_the_same(made, other)
    }
  }
}

spec fn is_between(from: Split, there: Split, to: Split, part: Part) -> Bool {
  (one, other) = (from.shares[part], to.shares[part])
  min(one, other) <= there.shares[part] <= max(one, other)
}

proof fn the_choice_holds_between(
  setup: Setup,
  measurement: Measurement,
  line: Line,
  other: Line,
  from: Split,
  there: Split,
  to: Split,
) {
  require is_right_line(setup, from, measurement, line),
    is_right_line(setup, there, measurement, other)
  require every i in 0..part_count { is_between(from, there, to, i) }
  require keeps_its_choice(setup, line, from, to)

  claim line.choice == other.choice

  at = Int(measurement)
  (tightest, loosest) =
    (extreme_shares(from, to, at, :tightest), extreme_shares(from, to, at, :loosest))
  favoring_one_loosens_it(setup.allowed(), setup.sources, tightest, there.shares, at)
  favoring_one_loosens_it(setup.allowed(), setup.sources, there.shares, loosest, at)
}

proof fn same_choices_cost_the_same(made: Plan, other: Plan) {
  require made.lines.size == measurement_count, other.lines.size == measurement_count
  require every i in 0..measurement_count { made.lines[i].choice == other.lines[i].choice }

  claim if made.cost() returns cost and other.cost() returns other_cost { cost == other_cost }

  if made.is_whole() { more_cost_more(made.chosen(), other.chosen()) }
}
