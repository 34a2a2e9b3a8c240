// How large an error each share allows, and why keeping to those keeps the whole budget.
import ./combining {
  Sources, are_errors, combined_square, contributions, linked_total, pooled, source_total,
}
import ./measurement { measurement_count }
import ./ppm { Ppm }
import ./split { part_count, reserve, whole }

pub spec fn are_shares(shares: [Int]) -> Bool {
  shares.size >= measurement_count and every share in shares { 0 <= share <= whole }
}

// This is the rule. Measurements whose shares come to `pool` have a limit of
// allowed × √(pool / whole) between them, and each has share / pool of that. An independent
// measurement is a pool by itself. Both sides are squared here, so that nothing is rounded.
pub spec fn is_within_share(error: Int, allowed: Int, share: Int, pool: Int) -> Bool {
  if pool == 0 { return error == 0 }
  error * error * (pool * whole) <= allowed * allowed * share * share
}

// The largest error that's within a share. It's rounded only once, since rounding the pool's limit
// first would make it jitter as the pool grows.
fn limit_in_pool(allowed: Ppm, share: Int, pool: Int) -> Int {
  require 0 <= share <= pool <= measurement_count * whole, share <= whole

  claim 0 <= result <= allowed and is_within_share(result, allowed, share, pool)
  claim not is_within_share(result + 1, allowed, share, pool)

  if pool == 0 { return 0 }

  // This is scaled * share / pool, in two parts so that it can't overflow.
  scaled = allowed * allowed * share
  square = scaled / pool * share + scaled % pool * share / pool
  prove square * pool <= scaled * share < (square + 1) * pool
  (square / whole).isqrt()
}

// The largest error that a measurement's share allows. Measurements with a common source have one
// limit between them, which they divide in proportion to their shares.
pub fn allowance(allowed: Ppm, shares: [Int], sources: Sources, at: Int) -> Int {
  proved require are_shares(shares), 0 <= at < measurement_count

  spec pool = pooled(shares, sources, at)
  claim 0 <= result <= allowed and shares[at] <= pool <= measurement_count * whole
  claim is_within_share(result, allowed, shares[at], pool)
  claim not is_within_share(result + 1, allowed, shares[at], pool)

  limit_in_pool(allowed, shares[at], linked_total(shares, sources, at))
}

// So an instrument is never turned down for an error that its share has room for.
pub proof fn allowance_is_exact(
  allowed: Ppm,
  shares: [Int],
  sources: Sources,
  at: Int,
  error: Int,
) {
  require are_shares(shares), 0 <= at < measurement_count, error >= 0

  claim (error <= allowance(allowed, shares, sources, at))
    == is_within_share(error, allowed, shares[at], pooled(shares, sources, at))
}

// The smallest share of a pool that allows an error, or one more than the pool if none does.
pub fn least_share(allowed: Ppm, error: Int, pool: Int) -> Int {
  require error >= 0, 0 <= pool <= whole

  claim 0 <= result <= pool + 1
  claim every share in 0..=pool {
    (share >= result) == is_within_share(error, allowed, share, pool)
  }

  if error == 0 { return 0 }
  if error > allowed or pool == 0 { return pool + 1 }
  square = (error * error * (pool * whole)).ceil_div(allowed * allowed)
  min((square - 1).isqrt() + 1, pool + 1)
}

// A limit grows with its own share, and shrinks with its partners' shares.
pub proof fn more_share_allows_more(
  allowed: Ppm,
  limit: Int,
  share: Int,
  pool: Int,
  other_limit: Int,
  other_share: Int,
  other_pool: Int,
) {
  require 0 <= share <= pool, 0 <= other_share <= other_pool, limit >= 0, other_limit >= 0
  require is_within_share(limit, allowed, share, pool)
  require not is_within_share(other_limit + 1, allowed, other_share, other_pool)

  claim if share <= other_share and pool - share >= other_pool - other_share {
    limit <= other_limit
  }

  if 0 < share <= other_share and pool - share >= other_pool - other_share and limit > other_limit {
    mul_monotonic(share * share * other_pool, other_share * other_share * pool, allowed * allowed)
    mul_monotonic(limit * limit * (pool * whole), allowed * allowed * share * share, other_pool)
    prove is_within_share(limit, allowed, other_share, other_pool)
  }
}

// So it's no tighter where its own share is no smaller, and no other share is larger.
pub proof fn favoring_one_loosens_it(
  allowed: Ppm,
  sources: Sources,
  before: [Int],
  after: [Int],
  at: Int,
) {
  require are_shares(before),
    are_shares(after),
    0 <= at < measurement_count,
    before[at] <= after[at]
  require every other in 0..measurement_count { other == at or after[other] <= before[other] }

  spec was = allowance(allowed, before, sources, at)
  spec now = allowance(allowed, after, sources, at)
  claim was <= now

  prove every count in 0..=measurement_count {
    source_total(after, sources, sources[at], count)
        - source_total(before, sources, sources[at], count)
      <= if at < count { after[at] - before[at] } else { 0 }
  }

  more_share_allows_more(
    allowed,
    was,
    before[at],
    pooled(before, sources, at),
    now,
    after[at],
    pooled(after, sources, at),
  )
}

// If every error is within its allowance, then none of them uses more than its share, and together
// they leave the reserve untouched.
pub proof fn allowances_suffice(allowed: Ppm, shares: [Int], sources: Sources, errors: [Int]) {
  require are_shares(shares), are_errors(errors)
  require shares.size == part_count, shares.sum() == whole
  require every i, error in errors { error <= allowance(allowed, shares, sources, i) }

  claim every i, used in contributions(errors, sources) {
    used * whole <= allowed * allowed * shares[i]
  }

  claim combined_square(errors, sources) * whole <= allowed * allowed * (whole - shares[reserve])

  prove every i in 0..measurement_count {
    errors[i] * pooled(errors, sources, i) * whole <= allowed * allowed * shares[i]
  } by {
    uses_its_share(allowed, shares, sources, errors, i)
  }

  adds_up(contributions(errors, sources), shares, allowed * allowed)
}

// An error's product with each one in its pool is bounded by their two shares, and those add up.
proof fn uses_its_share(allowed: Ppm, shares: [Int], sources: Sources, errors: [Int], at: Int) {
  require are_shares(shares), are_errors(errors), 0 <= at < measurement_count
  require every i, error in errors { error <= allowance(allowed, shares, sources, i) }

  claim errors[at] * pooled(errors, sources, at) * whole <= allowed * allowed * shares[at]

  pool = pooled(shares, sources, at)
  (weight, bound) = (errors[at] * (pool * whole), allowed * allowed * shares[at])
  allowance_is_exact(allowed, shares, sources, at, errors[at])
  if pool > 0 {
    if sources[at] != :independent {
      prove every i in 0..measurement_count {
        if sources[i] == sources[at] { errors[i] * weight <= bound * shares[i] }
      } by {
        allowance_is_exact(allowed, shares, sources, i, errors[i])
        products_are_within(allowed, pool, errors[at], shares[at], errors[i], shares[i])
      }

      prove every count in 0..=measurement_count {
        source_total(errors, sources, sources[at], count) * weight
          <= bound * source_total(shares, sources, sources[at], count)
      }
    }
  }
}

proof fn products_are_within(
  allowed: Int,
  pool: Int,
  error: Int,
  share: Int,
  other_error: Int,
  other_share: Int,
) {
  require pool > 0, error >= 0, share >= 0, other_error >= 0, other_share >= 0
  require is_within_share(error, allowed, share, pool)
  require is_within_share(other_error, allowed, other_share, pool)

  claim other_error * (error * (pool * whole)) <= allowed * allowed * share * other_share

  geometric_mean(
    error * error * (pool * whole),
    other_error * other_error * (pool * whole),
    allowed * allowed * share * share,
    allowed * allowed * other_share * other_share,
    other_error * (error * (pool * whole)),
    allowed * allowed * share * other_share,
  )
}

proof fn geometric_mean(a: Int, b: Int, c: Int, d: Int, low: Int, high: Int) {
  require 0 <= a <= c, 0 <= b <= d, high >= 0, low * low == a * b, high * high == c * d

  claim low <= high
}

proof fn adds_up(used: [Int], shares: [Int], budget: Int) {
  require used.size == measurement_count, shares.size == part_count
  require every i in 0..measurement_count { used[i] * whole <= budget * shares[i] }

  claim used.sum() * whole <= budget * (shares.sum() - shares[reserve])

  prove every count in 0..=measurement_count {
    used[..count].sum() * whole <= budget * shares[..count].sum()
  }
}
