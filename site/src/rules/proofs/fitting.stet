// Why Fitting.split finds a split just when there is one. A pool is an independent measurement, or
// all those that have one source.
part of fitting

// Whether a share suits a measurement whose pool has `total`.
spec fn Fitting.fits(self, part: Int, share: Int, total: Int) -> Bool {
  0 <= part < measurement_count
    and 0 <= share <= total
    and is_within_share(@windows[part].least, @allowed, share, total)
    and not is_within_share(@windows[part].most + 1, @allowed, share, total)
    and (not @start.locked[part] or share == @start.shares[part])
}

spec fn Fitting.is_range(self, range: (Int, Int), part: Int, total: Int) -> Bool {
  every share in 0..=total { (range.0 <= share <= range.1) == @fits(part, share, total) }
}

spec fn only_pool(sources: Sources, shares: [Int], first: Int) -> [Int] {
  require 0 <= first < measurement_count, shares.size == part_count

  range_list(0, part_count)
    .map(part => if is_in_pool(sources, first, part) { shares.get(part) else 0 } else { 0 })
}

spec fn Fitting.is_division(self, parts: [Int], first: Int, total: Int) -> Bool {
  parts.size == part_count and parts.sum() == total and every part in 0..part_count {
    if is_in_pool(@sources, first, part) {
      @fits(part, parts[part], total)
    } else {
      parts[part] == 0
    }
  }
}

spec fn Fitting.divides(self, other: Split, first: Int, total: Int) -> Bool {
  pooled(other.shares, @sources, first) == total and every part in 0..measurement_count {
    if is_in_pool(@sources, first, part) { @fits(part, other.shares[part], total) }
  }
}

spec fn Fitting.can_divide(self, first: Int, total: Int) -> Bool {
  any other: Split { @divides(other, first, total) }
}

spec fn can_spread(total: Int, ranges: [(Int, Int)]) -> Bool {
  (every range in ranges { range.0 <= range.1 })
    and ranges.sum(range => range.0) <= total <= ranges.sum(range => range.1)
}

// The pools of the first `count` measurements are the ones that have been settled.
spec fn is_settled(sources: Sources, part: Int, count: Int) -> Bool {
  0 <= part < measurement_count and first_in_pool(sources, part) < count
}

spec fn Fitting.is_way(self, shares: [Int], count: Int, spent: Int) -> Bool {
  shares.size == part_count
    and shares.sum() == @needed.sum() + spent
    and every part in 0..part_count {
      shares[part] >= 0
        and if is_settled(@sources, part, count) {
          @fits(part, shares[part], pooled(shares, @sources, part))
        } else {
          shares[part] == @needed[part]
        }
    }
}

spec fn Fitting.are_sound(self, ways: Ways, count: Int) -> Bool {
  ways.size == whole - @needed.sum() + 1 and every spent in 0..ways.size {
    if ways[spent] is some(shares) { @is_way(shares, count, spent) }
  }
}

// The shares of `other` for the settled pools, and the needed ones for the rest.
spec fn Fitting.blend(self, other: Split, count: Int) -> [Int] {
  claim result.size == part_count and every part in 0..part_count {
    result[part]
      == if is_settled(@sources, part, count) { other.shares[part] } else { @needed[part] }
  }

  range_list(0, part_count)
    .map(part => if is_settled(@sources, part, count) { other.shares[part] } else { @needed[part] })
}

spec fn Fitting.has_way_for(self, ways: Ways, other: Split, count: Int) -> Bool {
  spent = @blend(other, count).sum() - @needed.sum()
  0 <= spent < ways.size and ways[spent] is not none
}

// Whatever a split that fits spends on the settled pools, there's a way to spend that.
spec fn Fitting.are_complete(self, ways: Ways, count: Int) -> Bool {
  every other: Split {
    if @is_met_by(other) and has_at_least(other, @needed) { @has_way_for(ways, other, count) }
  }
}

spec fn Fitting.are_extended(self, ways: Ways, longer: Ways, first: Int, tried: Int) -> Bool {
  longer.size == ways.size and every extra in 0..tried {
    if @can_divide(first, pooled(@needed, @sources, first) + extra) {
      every spent in 0..ways.size - extra {
        ways[spent] is none or longer[spent + extra] is not none
      }
    }
  }
}

proof fn nothing_is_spent_at_first(fitting: Fitting, ways: Ways) {
  require ways.size == whole - fitting.needed.sum() + 1, ways[0] == fitting.needed
  require every spent in 1..ways.size { ways[spent] is none }

  claim fitting.are_sound(ways, 0) and fitting.are_complete(ways, 0)
}

proof fn only_the_first_settles(fitting: Fitting, ways: Ways, first: Int) {
  require 0 <= first < measurement_count, first_in_pool(fitting.sources, first) != first
  require fitting.are_sound(ways, first), fitting.are_complete(ways, first)

  claim fitting.are_sound(ways, first + 1) and fitting.are_complete(ways, first + 1)

  prove every part in 0..part_count {
    is_settled(fitting.sources, part, first + 1) == is_settled(fitting.sources, part, first)
  }
}

proof fn the_last_way_spends_everything(fitting: Fitting, ways: Ways) {
  require fitting.are_sound(ways, measurement_count), fitting.are_complete(ways, measurement_count)

  claim every other: Split {
    if fitting.is_met_by(other) and has_at_least(other, fitting.needed) {
      ways[ways.size - 1] is not none
    }
  }
}

proof fn fitting_parts_meet_it(fitting: Fitting, found: Split) {
  require found.locked == fitting.start.locked
  require fitting.is_way(found.shares, measurement_count, whole - fitting.needed.sum())

  claim fitting.is_met_by(found)
}

proof fn fits_means_in_window(fitting: Fitting, split: Split, part: Int) {
  require 0 <= part < measurement_count

  spec window = fitting.windows[part]
  claim fitting.fits(part, split.shares[part], pooled(split.shares, fitting.sources, part))
    == (window.least
        <= allowance(fitting.allowed, split.shares, fitting.sources, part)
        <= window.most
      and (not fitting.start.locked[part] or split.shares[part] == fitting.start.shares[part]))
}

proof fn settling_adds_one_pool(sources: Sources, first: Int) {
  require 0 <= first < measurement_count, first_in_pool(sources, first) == first

  claim every part in 0..part_count {
    if is_in_pool(sources, first, part) {
      is_settled(sources, part, first + 1) and not is_settled(sources, part, first)
    } else {
      is_settled(sources, part, first + 1) == is_settled(sources, part, first)
    }
  }
}

proof fn merging_settles_the_pool(
  fitting: Fitting,
  first: Int,
  shares: [Int],
  spent: Int,
  parts: [Int],
  extra: Int,
  merged: [Int],
) {
  require 0 <= first < measurement_count, first_in_pool(fitting.sources, first) == first
  require fitting.is_way(shares, first, spent)
  require fitting.is_division(parts, first, pooled(fitting.needed, fitting.sources, first) + extra)
  require merged.size == part_count
  require every i in 0..part_count {
    merged[i] == if is_in_pool(fitting.sources, first, i) { parts[i] } else { shares[i] }
  }

  claim fitting.is_way(merged, first + 1, spent + extra)

  sources = fitting.sources
  pool_is_part_of_the_sum(sources, parts, first)
  pools_agree(sources, shares, fitting.needed, first)
  changing_one_pool(sources, shares, merged, first)
}

proof fn extending_misses_nothing(fitting: Fitting, ways: Ways, longer: Ways, first: Int) {
  require 0 <= first < measurement_count, first_in_pool(fitting.sources, first) == first
  require ways.size == whole - fitting.needed.sum() + 1
  require fitting.are_complete(ways, first), fitting.are_extended(ways, longer, first, ways.size)

  claim fitting.are_complete(longer, first + 1)

  prove every other: Split {
    if fitting.is_met_by(other) and has_at_least(other, fitting.needed) {
      fitting.has_way_for(longer, other, first + 1)
    }
  } by {
    spends_its_pool_next(fitting, other, first)
  }
}

proof fn spends_its_pool_next(fitting: Fitting, other: Split, first: Int) {
  require 0 <= first < measurement_count, first_in_pool(fitting.sources, first) == first
  require fitting.is_met_by(other), has_at_least(other, fitting.needed)

  spec sources = fitting.sources
  spec before = fitting.blend(other, first)
  spec after = fitting.blend(other, first + 1)
  spec total = pooled(other.shares, sources, first)
  claim fitting.divides(other, first, total)
  claim after.sum() - before.sum() == total - pooled(fitting.needed, sources, first)
  claim before.sum() <= after.sum() <= whole

  settling_adds_one_pool(sources, first)
  changing_one_pool(sources, before, after, first)
  pools_agree(sources, before, fitting.needed, first)
  pools_agree(sources, after, other.shares, first)
  sums_keep_order(before, after)
  sums_keep_order(after, other.shares)
  prove every part in 0..measurement_count {
    if is_in_pool(sources, first, part) { fitting.fits(part, other.shares[part], total) }
  } by {
    fits_means_in_window(fitting, other, part)
  }
}

proof fn any_fit_divides_the_pool(fitting: Fitting, first: Int) {
  require 0 <= first < measurement_count, first_in_pool(fitting.sources, first) == first

  claim every other: Split {
    if fitting.is_met_by(other) and has_at_least(other, fitting.needed) {
      total = pooled(other.shares, fitting.sources, first)
      fitting.can_divide(first, total)
        and 0
          <= total - pooled(fitting.needed, fitting.sources, first)
          <= whole - fitting.needed.sum()
    }
  } by {
    spends_its_pool_next(fitting, other, first)
    sums_keep_order(fitting.needed, fitting.blend(other, first))
  }
}

proof fn ranges_hold_any_division(fitting: Fitting, first: Int, total: Int, ranges: [(Int, Int)]) {
  require 0 <= first < measurement_count, 0 <= total <= whole, ranges.size == part_count
  require every part, range in ranges {
    if is_in_pool(fitting.sources, first, part) {
      fitting.is_range(range, part, total)
    } else {
      range == (0, 0)
    }
  }

  claim if fitting.can_divide(first, total) { can_spread(total, ranges) }

  prove every other: Split {
    if fitting.divides(other, first, total) { can_spread(total, ranges) }
  } by {
    parts = only_pool(fitting.sources, other.shares, first)
    pool_is_part_of_the_sum(fitting.sources, parts, first)
    pools_agree(fitting.sources, parts, other.shares, first)
    sum_is_within_ranges(parts, ranges)
  }
}

proof fn sum_is_within_ranges(parts: [Int], ranges: [(Int, Int)]) {
  require parts.size == ranges.size
  require every i, range in ranges { range.0 <= parts[i] <= range.1 }

  claim can_spread(parts.sum(), ranges)
}

pub proof fn sums_keep_order(less: [Int], more: [Int]) {
  require less.size == more.size, every i in 0..less.size { less[i] <= more[i] }

  claim less.sum() <= more.sum()
}

proof fn pools_agree(sources: Sources, one: [Int], another: [Int], first: Int) {
  require 0 <= first < measurement_count, one.size == part_count, another.size == part_count

  spec agree = every i in 0..measurement_count {
    if is_in_pool(sources, first, i) { one[i] == another[i] }
  }

  claim if agree {
    pooled(one, sources, first) == pooled(another, sources, first)
  }
}

proof fn changing_one_pool(sources: Sources, before: [Int], after: [Int], first: Int) {
  require 0 <= first < measurement_count, before.size == part_count, after.size == part_count
  require every i in 0..part_count { is_in_pool(sources, first, i) or before[i] == after[i] }

  claim after.sum() - before.sum() == pooled(after, sources, first) - pooled(before, sources, first)
}

proof fn pool_is_part_of_the_sum(sources: Sources, shares: [Int], first: Int) {
  require 0 <= first < measurement_count, shares.size == part_count
  require every share in shares { share >= 0 }

  spec is_alone = every i in 0..part_count { is_in_pool(sources, first, i) or shares[i] == 0 }
  claim pooled(shares, sources, first) <= shares.sum()
  claim if is_alone { pooled(shares, sources, first) == shares.sum() }
}
