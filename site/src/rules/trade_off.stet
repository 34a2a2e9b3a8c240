// What moving a slider does to the limits that a person reads.
import ./allowances { allowance, more_share_allows_more }
import ./combining { Sources, are_linked, pooled, source_total }
import ./measurement { Measurement, measurement_count }
import ./plan { Plan }
import ./ppm { Ppm }
import ./setup { Setup }
import ./split { Part, Split, loosening_one_tightens_the_rest, part_count, reserve, whole }

// A higher position never tightens the slider's own limit, and never loosens another's. The one
// exception is a measurement that divides a limit with a partner whose share has shrunk, when the
// slider belongs to neither. Even then, the share that the two have between them doesn't grow.
pub proof fn loosening_one_tightens_the_other_limits(
  setup: Setup,
  split: Split,
  part: Part,
  less: Int,
  more: Int,
  measurement: Measurement,
) {
  require less <= more

  spec at = Int(measurement)
  claim if split.moved(part, less) returns before and split.moved(part, more) returns after {
    was = allowance(setup.allowed(), before.shares, setup.sources, at)
    now = allowance(setup.allowed(), after.shares, setup.sources, at)
    if at == part {
      now >= was
    } else if part != reserve and are_linked(setup.sources, at, part) {
      now <= was
    } else {
      pooled(after.shares, setup.sources, at) <= pooled(before.shares, setup.sources, at)
        and (now <= was or any partner in 0..measurement_count {
          are_linked(setup.sources, at, partner) and after.shares[partner] < before.shares[partner]
        })
    }
  }

  if split.moved(part, less) returns before and split.moved(part, more) returns after {
    prove every other in 0..part_count {
      if other != part { after.shares[other] <= before.shares[other] }
    } by {
      loosening_one_tightens_the_rest(split, part, less, more, other)
    }

    limits_follow_shares(setup.allowed(), setup.sources, before, after, part, at)
  }
}

proof fn limits_follow_shares(
  allowed: Ppm,
  sources: Sources,
  before: Split,
  after: Split,
  part: Part,
  at: Int,
) {
  require 0 <= at < measurement_count
  require every other in 0..part_count {
    if other != part { after.shares[other] <= before.shares[other] }
  }

  spec was = allowance(allowed, before.shares, sources, at)
  spec now = allowance(allowed, after.shares, sources, at)
  claim if at == part { now >= was }
  claim if part != reserve and are_linked(sources, at, part) { now <= was }
  claim if at != part and (part == reserve or not are_linked(sources, at, part)) {
    pooled(after.shares, sources, at) <= pooled(before.shares, sources, at)
      and (now <= was or any partner in 0..measurement_count {
        are_linked(sources, at, partner) and after.shares[partner] < before.shares[partner]
      })
  }

  (share, later_share) = (before.shares[at], after.shares[at])
  (pool, later_pool) = (pooled(before.shares, sources, at), pooled(after.shares, sources, at))
  if sources[at] != :independent {
    totals_follow_shares(sources, before.shares, after.shares, part, at, measurement_count)
  }

  prove after.shares[part] >= before.shares[part]
  more_share_allows_more(allowed, was, share, pool, now, later_share, later_pool)
  more_share_allows_more(allowed, now, later_share, later_pool, was, share, pool)
}

// How the total of the source that `at` has changes, over the first `count` measurements.
proof fn totals_follow_shares(
  sources: Sources,
  before: [Int],
  after: [Int],
  part: Part,
  at: Int,
  count: Int,
) {
  require before.size == part_count, after.size == part_count
  require 0 <= at < measurement_count, 0 <= count <= measurement_count
  require every other in 0..part_count {
    if other != part { after[other] <= before[other] }
  }

  spec growth = source_total(after, sources, sources[at], count)
    - source_total(before, sources, sources[at], count)
  spec own_growth = if at < count { after[at] - before[at] } else { 0 }
  spec has_slider = part != reserve and sources[part] == sources[at]
  claim if has_slider { growth >= after[..count].sum() - before[..count].sum() }
  claim if at == part or not has_slider { growth <= own_growth }
  claim if growth < own_growth {
    any partner in 0..count {
      partner != at and sources[partner] == sources[at] and after[partner] < before[partner]
    }
  }

  if count > 0 {
    totals_follow_shares(sources, before, after, part, at, count - 1)
  }
}

// The limit is shown in the reading's own unit, which keeps its order.
pub proof fn tolerances_keep_their_order(
  setup: Setup,
  measurement: Measurement,
  less: Ppm,
  more: Ppm,
) {
  require less <= more

  claim setup.tolerance(measurement, less) <= setup.tolerance(measurement, more)
}

// The measurements whose limits went the same way as that of the part that was moved.
pub fn exceptions(before: Plan, after: Plan, part: Part, has_grown: Bool) -> List<Measurement> {
  Measurement.all.filter(it => {
    (was, now) = (before.lines[Int(it)].allowance, after.lines[Int(it)].allowance)
    Int(it) != part and if has_grown { now > was } else { now < was }
  })
}
