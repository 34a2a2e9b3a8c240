// Finds a split that puts every measurement's allowance where it has to be for a given kit.
import ./allowances { allowance, allowance_is_exact, is_within_share, least_share }
import ./combining { Sources, are_linked, linked_total, pooled, source_total }
import ./measurement { measurement_count }
import ./ppm { Ppm }
import ./split { Split, keeps_what_is_held, part_count, whole }

part proofs/fitting

// The allowances at which a measurement chooses one instrument.
pub data Window { least: Ppm, most: Ppm }

// `needed` is the least share that each part could have, which narrows the search.
pub type Fitting {
  allowed: Ppm,
  sources: Sources,
  start: Split,
  windows: List<Window>,
  needed: List<Int>,
}
  claim @windows.size == measurement_count and are_needs(@start, @needed)

pub fn Fitting.new(
  allowed: Ppm,
  take sources: Sources,
  take start: Split,
  take windows: List<Window>,
  take needed: List<Int>,
) -> Fitting {
  proved require windows.size == measurement_count, are_needs(start, needed)

  Fitting { allowed, sources, start, windows, needed }
}

pub spec fn are_needs(start: Split, needed: [Int]) -> Bool {
  needed.size == part_count
    and (every share in needed { 0 <= share <= whole })
    and needed.sum() <= whole
    and every part in 0..part_count { start.is_free(part) or needed[part] == start.shares[part] }
}

pub spec fn has_at_least(split: Split, needed: [Int]) -> Bool {
  needed.size == part_count and every part in 0..part_count { split.shares[part] >= needed[part] }
}

pub spec fn Fitting.is_met_by(self, split: Split) -> Bool {
  keeps_what_is_held(@start, split) and every part in 0..measurement_count {
    @windows[part].least <= allowance(@allowed, split.shares, @sources, part) <= @windows[part].most
  }
}

// For each amount of the slack, shares that spend just that on the pools that have been settled.
type Ways = List<List<Int>?>

pub fn Fitting.split(self) -> Split? {
  claim if result is some(found) { @is_met_by(found) }
  claim every other: Split {
    if @is_met_by(other) and has_at_least(other, @needed) { result is not none }
  }

  slack = whole - @needed.sum()
  var ways = Ways.filled(slack + 1, none)
  ways[0] = @needed
  proof nothing_is_spent_at_first(self, ways)

  // An allowance depends only on its own pool, so the pools can be settled one at a time.
  for first in 0..measurement_count {
    // Every way fits so far, and whatever a split that fits has spent so far has a way.
    invariant @are_sound(ways, first) and @are_complete(ways, first)

    if first_in_pool(@sources, first) == first {
      ways = @settled(ways, first)
    } else {
      proof only_the_first_settles(self, ways, first)
    }
  }

  proof the_last_way_spends_everything(self, ways)
  shares = try ways[slack]
  found = @start.with_shares(shares)
  proof fitting_parts_meet_it(self, found)
  found
}

// A quick check that looks at one measurement's pool alone. If it fails, no split fits.
pub fn Fitting.could_fit(self, part: Int) -> Bool {
  require 0 <= part < measurement_count

  claim every other: Split {
    if @is_met_by(other) and has_at_least(other, @needed) { result }
  }

  first = first_in_pool(@sources, part)
  least = linked_total(@needed, @sources, first)
  for total in least..=least + whole - @needed.sum() {
    invariant every tried in least..total { not @can_divide(first, tried) }

    if @divided(first, total) is not none { return true }
  }

  proof any_fit_divides_the_pool(self, first)
  false
}

fn first_in_pool(sources: Sources, part: Int) -> Int {
  require 0 <= part < measurement_count

  claim 0 <= result <= part and is_in_pool(sources, result, part)
  claim every earlier in 0..result { not is_in_pool(sources, earlier, part) }

  for earlier in 0..part {
    if are_linked(sources, earlier, part) { return earlier }
  }

  part
}

fn is_in_pool(sources: Sources, first: Int, part: Int) -> Bool {
  part == first or (0 <= part < measurement_count and are_linked(sources, first, part))
}

// Extends each of the ways with each total that the pool of `first` could have.
fn Fitting.settled(self, ways: Ways, first: Int) -> Ways {
  proved require 0 <= first < measurement_count, first_in_pool(@sources, first) == first
  proved require @are_sound(ways, first), @are_complete(ways, first)

  claim @are_sound(result, first + 1) and @are_complete(result, first + 1)

  least = linked_total(@needed, @sources, first)
  var longer = Ways.filled(ways.size, none)
  for extra in 0..ways.size {
    invariant @are_sound(longer, first + 1) and @are_extended(ways, longer, first, extra)

    parts = @divided(first, least + extra) else continue
    spec before = longer
    for spent in 0..ways.size - extra {
      invariant @are_sound(longer, first + 1)
      invariant every at in 0..ways.size { before[at] is none or longer[at] is not none }
      invariant every at in 0..spent { ways[at] is none or longer[at + extra] is not none }

      if longer[spent + extra] is none and ways[spent] is some(shares) {
        merged = List.filled_by(part_count, i => if is_in_pool(@sources, first, i) {
          parts[i]
        } else {
          shares[i]
        })

        proof merging_settles_the_pool(self, first, shares, spent, parts, extra, merged)
        longer[spent + extra] = merged
      }
    }
  }

  proof extending_misses_nothing(self, ways, longer, first)
  longer
}

// Divides `total` among the pool of `first`, so that each of them fits. The rest get zero.
fn Fitting.divided(self, first: Int, total: Int) -> List<Int>? {
  require 0 <= first < measurement_count, 0 <= total <= whole

  claim if result is some(parts) { @is_division(parts, first, total) }
  claim if result is none { not @can_divide(first, total) }

  ranges = List.filled_by(part_count, part => {
    if is_in_pool(@sources, first, part) { @range(part, total) } else { (0, 0) }
  })

  proof ranges_hold_any_division(self, first, total, ranges)
  spread(total, ranges)
}

// The smallest and the largest share at which a measurement fits, if its pool has `total`.
fn Fitting.range(self, part: Int, total: Int) -> (Int, Int) {
  require 0 <= part < measurement_count, 0 <= total <= whole

  claim 0 <= result.0 <= whole + 1 and -1 <= result.1 <= total
  claim @is_range(result, part, total)

  low = least_share(@allowed, @windows[part].least, total)
  high = least_share(@allowed, @windows[part].most + 1, total) - 1
  held = @start.shares[part]
  if @start.locked[part] { (max(low, held), min(high, held)) } else { (low, high) }
}

// A number from each range, such that they add up to `total`.
fn spread(total: Int, ranges: [(Int, Int)]) -> List<Int>? {
  claim (result is not none) == can_spread(total, ranges)
  claim if result is some(parts) {
    parts.size == ranges.size
      and parts.sum() == total
      and every i, range in ranges { range.0 <= parts[i] <= range.1 }
  }

  if ranges.any(range => range.0 > range.1) { return none }
  spare = total - ranges.sum(range => range.0)
  if spare < 0 { return none }
  var left = spare, parts = List<Int>()
  for at, range in ranges {
    invariant parts.size == at and parts.sum() == ranges[..at].sum(it => it.0) + spare - left
    invariant left == max(spare - (ranges[..at].sum(it => it.1) - ranges[..at].sum(it => it.0)), 0)

    extra = min(left, range.1 - range.0)
    parts.push(range.0 + extra)
    left -= extra
  }

  if left == 0 { parts } else { none }
}
