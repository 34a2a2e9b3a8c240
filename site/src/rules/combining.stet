// How the measurements' errors add up. Each is the error that it causes in the answer, in ppm.
import json { Json }
import ./measurement { measurement_count }
import ./ppm { max_error, ppm_per_unit }

pub table Source | label: Str {
  independent    | "Independent"
  a              | "Common source A"
  b              | "Common source B"
  c              | "Common source C"
}

pub Source is Json

pub type Sources = List<Source> where it.size == measurement_count

// Whether two different measurements are marked as having a common source.
pub fn are_linked(sources: Sources, first: Int, second: Int) -> Bool {
  first != second and sources[first] != :independent and sources[first] == sources[second]
}

// The total of the first `count` values, taking only those that have the given source.
pub spec fn source_total(values: [Int], sources: Sources, source: Source, count: Int) -> Int {
  require count <= measurement_count <= values.size

  if count <= 0 { return 0 }
  last = if sources[count - 1] == source { values[count - 1] } else { 0 }
  source_total(values, sources, source, count - 1) + last
}

spec fn independent_squares(errors: [Int], sources: Sources, count: Int) -> Int {
  require count <= measurement_count <= errors.size

  if count <= 0 { return 0 }
  last = if sources[count - 1] == :independent { errors[count - 1] * errors[count - 1] } else { 0 }
  independent_squares(errors, sources, count - 1) + last
}

// This is the rule. Errors that have a common source are added first, and each such total is then
// squared and added to the squares of the independent errors. A data sheet gives only a ± limit, so
// errors with a common source are never trusted to cancel.
pub spec fn combined_square(errors: [Int], sources: Sources) -> Int {
  a = source_total(errors, sources, :a, measurement_count)
  b = source_total(errors, sources, :b, measurement_count)
  c = source_total(errors, sources, :c, measurement_count)
  a * a + b * b + c * c + independent_squares(errors, sources, measurement_count)
}

pub spec fn pooled(values: [Int], sources: Sources, at: Int) -> Int {
  if sources[at] == :independent { return values[at] }
  source_total(values, sources, sources[at], measurement_count)
}

// The total of a measurement's value and those of the others that have its source.
pub fn linked_total(values: [Int], sources: Sources, at: Int) -> Int {
  require values.size >= measurement_count, 0 <= at < measurement_count
  require every value in values { 0 <= value <= max_error }

  claim result == pooled(values, sources, at)
  claim values[at] <= result <= measurement_count * max_error

  if sources[at] == :independent { return values[at] }
  var total = 0
  for other in 0..measurement_count {
    if sources[other] == sources[at] { total += values[other] }
  }

  total
}

pub spec fn are_errors(errors: [Int]) -> Bool {
  errors.size == measurement_count and every error in errors { 0 <= error <= max_error }
}

// What each measurement adds to the square of the combined error.
pub fn contributions(errors: [Int], sources: Sources) -> List<Int> {
  proved require are_errors(errors)

  claim result.size == measurement_count and result.sum() == combined_square(errors, sources)
  claim every i, part in result { part >= 0 and part == errors[i] * pooled(errors, sources, i) }

  spec a = source_total(errors, sources, :a, measurement_count)
  spec b = source_total(errors, sources, :b, measurement_count)
  spec c = source_total(errors, sources, :c, measurement_count)
  var parts = List<Int>()
  for at, error in errors {
    invariant parts.sum()
      == independent_squares(errors, sources, at)
        + a * source_total(errors, sources, :a, at)
        + b * source_total(errors, sources, :b, at)
        + c * source_total(errors, sources, :c, at)

    parts.push(error * linked_total(errors, sources, at))
  }

  parts
}

pub proof fn larger_errors_combine_to_more(less: [Int], more: [Int], sources: Sources) {
  require are_errors(less), are_errors(more), every i, error in less { error <= more[i] }

  claim combined_square(less, sources) <= combined_square(more, sources)

  prove every source: Source {
    every count in 0..=measurement_count {
      0 <= source_total(less, sources, source, count) <= source_total(more, sources, source, count)
    }
  }

  prove every count in 0..=measurement_count {
    independent_squares(less, sources, count) <= independent_squares(more, sources, count)
  }
}

// The combined square, once the error at `at` has been replaced. Only its own pool's part changes.
pub spec fn square_with(errors: [Int], sources: Sources, at: Int, error: Int) -> Int {
  before = pooled(errors, sources, at)
  after = before - errors[at] + error
  combined_square(errors, sources) - before * before + after * after
}

pub proof fn one_error_changes(errors: [Int], changed: [Int], sources: Sources, at: Int) {
  require 0 <= at < measurement_count, are_errors(errors), are_errors(changed)
  require every i, error in changed { i == at or error == errors[i] }

  claim combined_square(changed, sources) == square_with(errors, sources, at, changed[at])

  (was, now) = (errors[at], changed[at])
  prove every source: Source {
    source_total(changed, sources, source, measurement_count)
      == source_total(errors, sources, source, measurement_count)
        + if sources[at] == source { now - was } else { 0 }
  }

  prove independent_squares(changed, sources, measurement_count)
    == independent_squares(errors, sources, measurement_count)
      + if sources[at] == :independent { now * now - was * was } else { 0 }
}

// Whether a fraction of the answer is the root of a square in ppm², but for a float's rounding.
pub spec fn is_root_of(fraction: F64, square: Int) -> Bool {
  in_ppm = fraction * F64(ppm_per_unit)
  0 <= square <= Int.max_value()
    and fraction >= 0.0
    and (in_ppm * in_ppm - F64(square)).abs() <= F64(square) * 1e-12 + 1e-12
}

// The error whose square in ppm² this is, as a fraction of the answer.
pub fn root_of(square: Int) -> F64 {
  require square >= 0

  claim is_root_of(result, square)

  F64(square).sqrt() / F64(ppm_per_unit)
}

// The error in the answer, as a fraction of it.
pub fn combined_error(errors: [Int], sources: Sources) -> F64 {
  proved require are_errors(errors)

  claim is_root_of(result, combined_square(errors, sources))

  root_of(contributions(errors, sources).sum())
}
