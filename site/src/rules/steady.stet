// Divides a whole number in proportion to some weights, in such a way that no part ever shrinks as
// the number grows. Rounding by largest remainders doesn't promise that, so under a moving slider
// it would make the other shares jitter.

// This is far more than any caller needs, and keeps the products from overflowing.
const max_total = 1_000_000

// The whole number that's nearest to `total * weight / pool`.
fn portion(total: Int, weight: Int, pool: Int) -> Int {
  require 0 <= total <= max_total, 0 <= weight <= pool <= max_total

  claim 0 <= result <= total
  claim if weight == 0 { result == 0 } else if weight == pool { result == total }
  claim if total == pool { result == weight }
  claim 2 * (result * pool - total * weight).abs() <= pool

  if weight == 0 { 0 } else { (2 * total * weight + pool) / (2 * pool) }
}

pub spec fn are_weights(weights: [Int]) -> Bool {
  weights.sum() <= max_total and every weight in weights { weight >= 0 }
}

// What remains of the total once the first `count` parts have been taken from it.
pub spec fn remaining(total: Int, weights: [Int], count: Int) -> Int {
  require 0 <= total <= max_total, are_weights(weights), 0 <= count <= weights.size

  claim 0 <= result <= total

  if count == 0 { return total }
  left = remaining(total, weights, count - 1)
  left - portion(left, weights[count - 1], weights[count - 1..].sum())
}

pub spec fn steady_part(total: Int, weights: [Int], at: Int) -> Int {
  remaining(total, weights, at) - remaining(total, weights, at + 1)
}

// Each part in turn takes its portion of what the earlier ones have left.
pub fn divide_steadily(total: Int, weights: [Int]) -> List<Int> {
  proved require 0 <= total <= max_total, are_weights(weights), weights.sum() > 0

  claim result.size == weights.size and result.sum() == total
  claim every i, part in result { part >= 0 and part == steady_part(total, weights, i) }
  claim every i, part in result {
    if weights[i] == 0 or total == weights.sum() { part == weights[i] }
  }

  var parts = List<Int>(), left = total
  for at, weight in weights {
    invariant parts.size == at and parts.sum() + left == total
    invariant left == remaining(total, weights, at)
    invariant if weights[at..].sum() == 0 or total == weights.sum() { left == weights[at..].sum() }

    part = portion(left, weight, weights[at..].sum())
    parts.push(part)
    left -= part
  }

  parts
}

expect divide_steadily(100, [1, 0, 1, 1]) == [33, 0, 34, 33]

pub proof fn parts_never_shrink(less: Int, more: Int, weights: [Int], at: Int) {
  require 0 <= less <= more <= max_total, are_weights(weights), 0 <= at < weights.size

  claim steady_part(less, weights, at) <= steady_part(more, weights, at)
  claim remaining(less, weights, at + 1) <= remaining(more, weights, at + 1)

  if at > 0 { parts_never_shrink(less, more, weights, at - 1) }
  portion_grows(
    remaining(less, weights, at),
    remaining(more, weights, at),
    weights[at],
    weights[at..].sum(),
  )
}

proof fn portion_grows(less: Int, more: Int, weight: Int, pool: Int) {
  require 0 <= less <= more <= max_total, 0 <= weight <= pool <= max_total

  claim 0 <= portion(more, weight, pool) - portion(less, weight, pool) <= more - less
}

// Each part is in proportion to its weight, give or take a half for each other part that has any.
pub proof fn parts_keep_proportion(total: Int, weights: [Int], at: Int) {
  require 0 <= total <= max_total, are_weights(weights), weights.sum() > 0, 0 <= at < weights.size

  claim 2 * (steady_part(total, weights, at) * weights.sum() - total * weights[at]).abs()
    <= (weights.count(weight => weight > 0) - 1) * weights.sum()

  spec earlier = weights[..at].count(weight => weight > 0)
  spec later = weights[at + 1..].count(weight => weight > 0)
  remainder_keeps_proportion(total, weights, at)
  remainder_keeps_proportion(total, weights, at + 1)
  prove weights.count(weight => weight > 0) == earlier + later + if weights[at] > 0 { 1 } else { 0 }
  prove weights[at..].sum() == weights[at] + weights[at + 1..].sum()
  some_weight_is_positive(weights[at + 1..])
  some_weight_is_positive(weights)
  if weights[at] > 0 {
    drift_is_shared(
      total,
      weights.sum(),
      remaining(total, weights, at),
      weights[at],
      weights[at..].sum(),
      earlier,
    )
  }
}

proof fn some_weight_is_positive(weights: [Int]) {
  claim if weights.sum() > 0 { weights.count(weight => weight > 0) > 0 }

  if weights.size > 0 { some_weight_is_positive(weights[..weights.size - 1]) }
}

proof fn remainder_keeps_proportion(total: Int, weights: [Int], count: Int) {
  require 0 <= total <= max_total, are_weights(weights), 0 <= count <= weights.size

  claim 2
      * (remaining(total, weights, count) * weights.sum() - total * weights[count..].sum()).abs()
    <= weights[..count].count(weight => weight > 0) * weights.sum()

  if count > 0 {
    at = count - 1
    remainder_keeps_proportion(total, weights, at)
    if weights[at] > 0 {
      drift_is_shared(
        total,
        weights.sum(),
        remaining(total, weights, at),
        weights[at],
        weights[at..].sum(),
        weights[..at].count(weight => weight > 0),
      )
    }
  }
}

// If what's left has drifted by some halves from its exact value, then the next portion and what
// follows it have each drifted by at most one half more.
proof fn drift_is_shared(total: Int, all: Int, left: Int, weight: Int, pool: Int, halves: Int) {
  require 0 <= left <= max_total, 0 < weight <= pool <= all <= max_total
  require 2 * (left * all - total * pool).abs() <= halves * all

  spec taken = portion(left, weight, pool)
  claim 2 * (taken * all - total * weight).abs() <= (halves + 1) * all
  claim 2 * ((left - taken) * all - total * (pool - weight)).abs() <= (halves + 1) * all

  spec drift = left * all - total * pool
  spec rounding = taken * pool - left * weight
  prove 2 * (rounding * all).abs() <= pool * all
  product_grows(2 * drift.abs(), weight, halves * all, pool)
  product_grows(2 * drift.abs(), pool - weight, halves * all, pool)
  prove ((left - taken) * all - total * (pool - weight)) * pool
    == drift * (pool - weight) - rounding * all
}
