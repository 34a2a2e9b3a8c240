// Finds a split that puts every measurement's allowance where it has to be for a given kit.
import ./allowances { least_share }
import ./combining { Sources, are_linked, linked_total }
import ./measurement { measurement_count }
import ./ppm { Ppm }
import ./split { Split, whole }

// The allowances at which a measurement chooses one instrument.
pub data Window { least: Ppm, most: Ppm }

pub data Fitting { allowed: Ppm, sources: Sources, start: Split, windows: List<Window> }

// The measurements' shares in a split that fits, if there's one. The reserve and the locked shares
// are those of `start`, and `needed` is known to be the least that each part could have.
pub fn Fitting.shares(self, needed: [Int]) -> List<Int>? {
  slack = whole - needed.sum()

  // An allowance depends only on its own pool, so the pools can be settled one at a time. For each
  // amount of the slack, this has a way to spend it on those that have been.
  var ways = List<List<Int>?>.filled(slack + 1, none)
  ways[0] = List.filled(measurement_count, 0)
  for first in 0..measurement_count {
    if first.any_below(earlier => are_linked(@sources, first, earlier)) { continue }
    least = linked_total(needed, @sources, first)
    var longer = List<List<Int>?>.filled(slack + 1, none)
    for extra in 0..=slack {
      parts = @divided(first, least + extra) else continue
      for spent in 0..=slack - extra {
        if longer[spent + extra] is none and ways[spent] is some(shares) {
          longer[spent + extra] = List.filled_by(measurement_count, i => shares[i] + parts[i])
        }
      }
    }

    ways = longer
  }

  ways[slack]
}

// Divides `total` among the pool that `first` is in, so that each of them fits. The rest get zero.
fn Fitting.divided(self, first: Int, total: Int) -> List<Int>? {
  ranges = List.filled_by(measurement_count, part => {
    if part == first or are_linked(@sources, first, part) { @range(part, total) } else { (0, 0) }
  })

  var left = total - ranges.sum(range => range.0), parts = List<Int>()
  if left < 0 { return none }
  for (low, high) in ranges {
    if low > high { return none }
    extra = min(left, high - low)
    parts.push(low + extra)
    left -= extra
  }

  if left == 0 { parts } else { none }
}

// The smallest and the largest share at which a measurement fits, if its pool has `total`.
fn Fitting.range(self, part: Int, total: Int) -> (Int, Int) {
  low = least_share(@allowed, @windows[part].least, total)
  high = least_share(@allowed, @windows[part].most + 1, total) - 1
  held = @start.shares[part]
  if @start.locked[part] { (max(low, held), min(high, held)) } else { (low, high) }
}
