// How large an error each share allows, and why keeping to those keeps the whole budget.
import ./combining {
  Sources, are_errors, combined_square, contributions, linked_total, pooled, source_total,
}
import ./measurement { measurement_count }
import ./ppm { Ppm }
import ./split { part_count, reserve, whole }

pub spec fn are_shares(shares: [Int]) -> Bool {
  shares.size >= measurement_count and every share in shares { 0 <= share <= whole }
}

// The limit on the added errors of measurements whose shares come to `pooled_share`.
fn pooled_limit(allowed: Ppm, pooled_share: Int) -> Int {
  require 0 <= pooled_share <= measurement_count * whole

  claim result >= 0 and result * result * whole <= allowed * allowed * pooled_share

  (allowed * allowed * pooled_share / whole).isqrt()
}

// The largest error that a measurement's share allows. Measurements with a common source have one
// limit between them, which they divide in proportion to their shares.
pub fn allowance(allowed: Ppm, shares: [Int], sources: Sources, at: Int) -> Int {
  proved require are_shares(shares), 0 <= at < measurement_count

  spec pool = pooled(shares, sources, at)
  claim result >= 0
    and (pool > 0 or result == 0)
    and shares[at] <= pool <= measurement_count * whole
  claim result * pool <= pooled_limit(allowed, pool) * shares[at]

  pooled_share = linked_total(shares, sources, at)
  if pooled_share == 0 { return 0 }
  pooled_limit(allowed, pooled_share) * shares[at] / pooled_share
}

// If every error is within its allowance, then none of them uses more than its share, and together
// they leave the reserve untouched.
pub proof fn allowances_suffice(allowed: Ppm, shares: [Int], sources: Sources, errors: [Int]) {
  require are_shares(shares), are_errors(errors)
  require shares.size == part_count, shares.sum() == whole
  require every i, error in errors { error <= allowance(allowed, shares, sources, i) }

  claim every i, used in contributions(errors, sources) {
    used * whole <= allowed * allowed * shares[i]
  }

  claim combined_square(errors, sources) * whole <= allowed * allowed * (whole - shares[reserve])

  prove every i in 0..measurement_count {
    errors[i] * pooled(errors, sources, i) * whole <= allowed * allowed * shares[i]
  } by {
    uses_its_share(allowed, shares, sources, errors, i)
  }

  adds_up(contributions(errors, sources), shares, allowed * allowed)
}

// Errors that are pooled add up to no more than their pool's limit, and each has its part of that.
proof fn uses_its_share(allowed: Ppm, shares: [Int], sources: Sources, errors: [Int], at: Int) {
  require are_shares(shares), are_errors(errors), 0 <= at < measurement_count
  require every i, error in errors { error <= allowance(allowed, shares, sources, i) }

  claim errors[at] * pooled(errors, sources, at) * whole <= allowed * allowed * shares[at]

  pool = pooled(shares, sources, at)
  limit = pooled_limit(allowed, pool)
  if pool > 0 {
    if sources[at] != :independent {
      prove every i in 0..measurement_count {
        if sources[i] == sources[at] { errors[i] * pool <= limit * shares[i] }
      }

      prove every count in 0..=measurement_count {
        source_total(errors, sources, sources[at], count) * pool
          <= limit * source_total(shares, sources, sources[at], count)
      }
    }

    prove pooled(errors, sources, at) <= limit
  }
}

proof fn adds_up(used: [Int], shares: [Int], budget: Int) {
  require used.size == measurement_count, shares.size == part_count
  require every i in 0..measurement_count { used[i] * whole <= budget * shares[i] }

  claim used.sum() * whole <= budget * (shares.sum() - shares[reserve])

  prove every count in 0..=measurement_count {
    used[..count].sum() * whole <= budget * shares[..count].sum()
  }
}
