// How the allowed error is shared out. Errors add as squares, so these are shares of its square.
import json { Json }
import ./measurement { Measurement, measurement_count }
import ./steady {
  are_weights, divide_steadily, parts_keep_proportion, parts_never_shrink, steady_part,
}

// Shares are counted in tenths of a percent, just as they're shown, so none is ever rounded.
pub const whole = 1000

// There's a part for each measurement, and then one for a reserve that none of them may use.
pub const reserve = measurement_count
pub const part_count = measurement_count + 1

pub type Part = Int where 0 <= it < part_count

pub fn part_label(part: Part) -> Str {
  if part == reserve { "Reserve" } else { Measurement.all[part].label }
}

// A share that's locked stays as it is while the others are moved.
pub type Split { pub readonly shares: List<Int>, pub readonly locked: List<Bool> }
  claim @shares.size == part_count and @locked.size == part_count
  claim every share in @shares { 0 <= share <= whole }
  claim @shares.sum() == whole

pub Split is Json

pub fn Split.new(take shares: List<Int>) -> Split {
  require shares.size == part_count, shares.sum() == whole
  require every share in shares { 0 <= share <= whole }

  Split { shares, locked: List.filled(part_count, false) }
}

// Other shares, with the same locks.
pub fn Split.with_shares(self, take shares: List<Int>) -> Split {
  require shares.size == part_count, shares.sum() == whole
  require every share in shares { 0 <= share <= whole }

  Split { shares, locked: @locked }
}

pub fn Split.set_locked(edit self, part: Part, is_locked: Bool) {
  claim @shares == old @shares and @locked[part] == is_locked
  claim every other in 0..part_count { other == part or @locked[other] == (old @locked)[other] }

  @locked[part] = is_locked
}

// Whether `other` gives and takes when `part` is moved.
fn Split.yields(self, other: Part, part: Part) -> Bool { other != part and not @locked[other] }

pub fn Split.can_move(self, part: Part) -> Bool {
  claim result
    == (not @locked[part] and any other in 0..part_count { other != part and not @locked[other] })

  not @locked[part] and part_count.any_below(other => @yields(other, part))
}

// The shares that would give way to `part`, with zero for the rest.
fn Split.yielding_shares(self, part: Part) -> List<Int> {
  List.filled_by(part_count, other => if @yields(other, part) { @shares[other] } else { 0 })
}

// The most that a part could have, by taking all that isn't locked.
pub fn Split.most_for(self, part: Part) -> Int { @shares[part] + @yielding_shares(part).sum() }

// The proportions in which the others give way to `part`. If none of them has anything, they're
// equal.
fn Split.proportions(self, part: Part) -> List<Int> {
  claim result.size == part_count and are_weights(result)
  claim if @can_move(part) { result.sum() > 0 }
  claim every other, weight in result { @yields(other, part) or weight == 0 }

  spec had = @most_for(part) - @shares[part]
  claim if had > 0 { result.sum() == had }
  claim every other, weight in result {
    if @yields(other, part) {
      weight == if had > 0 { @shares[other] } else { 1 }
    }
  }

  shares = @yielding_shares(part)
  if shares.sum() > 0 { return shares }
  List.filled_by(part_count, other => if @yields(other, part) { 1 } else { 0 })
}

// Gives a part as much of `wanted` as it can have. The other unlocked parts make up the difference,
// and keep their proportions to each other.
pub fn Split.moved(self, part: Part, wanted: Int) -> Split {
  spec given = min(max(wanted, 0), @most_for(part))
  claim if @can_move(part) { result.shares[part] == given } else { result == self }
  claim result.locked == @locked
  claim every other in 0..part_count {
    if @locked[other] { result.shares[other] == @shares[other] }
  }

  // It stops short only once the other unlocked parts have nothing left to give.
  claim every other in 0..part_count {
    if not @locked[part] and other != part and not @locked[other] {
      result.shares[part] >= wanted or result.shares[other] == 0
    }
  }

  claim every other in 0..part_count {
    if @can_move(part) and @yields(other, part) {
      result.shares[other] == steady_part(@most_for(part) - given, @proportions(part), other)
    }
  }

  if not @can_move(part) { return self }
  var kept =
    List.filled_by(part_count, other => if @yields(other, part) { 0 } else { @shares[other] })
  proof sums_add(kept, @yielding_shares(part), @shares)
  kept[part] = wanted.clamp(0, @most_for(part))
  prove whole - kept.sum() == @most_for(part) - given
  Split { shares: topped_up(kept, @proportions(part)), locked: @locked }
}

// However a slider is moved, each other unlocked part keeps its fraction of what they have between
// them, to within a quarter of a percent of the whole.
pub proof fn the_rest_keep_their_proportions(split: Split, part: Part, wanted: Int, other: Part) {
  require other != part, not split.locked[part], not split.locked[other]

  spec had = split.most_for(part) - split.shares[part]
  claim if had > 0 and split.moved(part, wanted) returns after {
    have = had + split.shares[part] - after.shares[part]
    2 * (after.shares[other] * had - have * split.shares[other]).abs() <= 5 * had
  }

  most = split.most_for(part)
  at_most_six_give_way(most - min(max(wanted, 0), most), split.proportions(part), part, other)
}

// If none of the others had anything, they get equal parts, to within half a percent.
pub proof fn empty_shares_grow_evenly(
  split: Split,
  part: Part,
  wanted: Int,
  first: Part,
  second: Part,
) {
  require not split.locked[part], split.most_for(part) == split.shares[part]
  require first != part, not split.locked[first], second != part, not split.locked[second]

  claim if split.moved(part, wanted) returns after {
    after.shares[first] - after.shares[second] <= 5
  }

  most = split.most_for(part)
  at_most_six_give_way(most - min(max(wanted, 0), most), split.proportions(part), part, first)
  at_most_six_give_way(most - min(max(wanted, 0), most), split.proportions(part), part, second)
}

proof fn at_most_six_give_way(total: Int, weights: [Int], part: Part, other: Part) {
  require 0 <= total <= whole, are_weights(weights), weights.sum() > 0
  require weights.size == part_count, weights[part] == 0

  claim 2 * (steady_part(total, weights, other) * weights.sum() - total * weights[other]).abs()
    <= 5 * weights.sum()

  prove weights.count(weight => weight > 0) <= 6

  parts_keep_proportion(total, weights, other)
}

// Wherever a slider is, moving it further up never gives any other part more.
pub proof fn loosening_one_tightens_the_rest(
  split: Split,
  part: Part,
  less: Int,
  more: Int,
  other: Part,
) {
  require less <= more, other != part

  claim if split.moved(part, less) returns before {
    if split.moved(part, more) returns after { after.shares[other] <= before.shares[other] }
  }

  most = split.most_for(part)
  parts_never_shrink(
    most - min(max(more, 0), most),
    most - min(max(less, 0), most),
    split.proportions(part),
    other,
  )
}

// Whether a part is one that the page's own suggestions may change.
pub fn Split.is_free(self, part: Part) -> Bool { @yields(part, reserve) }

// What the page's own suggestions have to leave alone: the locks, the locked shares and the
// reserve.
pub spec fn keeps_what_is_held(start: Split, suggested: Split) -> Bool {
  suggested.locked == start.locked
    and suggested.shares[reserve] == start.shares[reserve]
    and every part in 0..part_count {
      if start.locked[part] { suggested.shares[part] == start.shares[part] }
    }
}

// Gives each free part what it needs, and shares what's left equally among them. If that can't be
// done, nothing changes.
pub fn Split.refilled(self, needs: [Int]) -> Split {
  require needs.size == part_count
  require every need in needs { 0 <= need <= whole }

  claim result.locked == @locked
  claim every part in 0..part_count { @is_free(part) or result.shares[part] == @shares[part] }

  kept =
    List.filled_by(part_count, part => if @is_free(part) { needs[part] } else { @shares[part] })
  weights = List.filled_by(part_count, part => if @is_free(part) { 1 } else { 0 })
  if weights.sum() == 0 or kept.sum() > whole { return self }
  Split { shares: topped_up(kept, weights), locked: @locked }
}

// Gives every unlocked measurement the same share, and leaves the reserve as it is.
pub fn Split.evened(self) -> Split {
  claim keeps_what_is_held(self, result)

  @refilled(List.filled(part_count, 0))
}

// Adds whatever `kept` lacks of the whole, in proportion to the weights.
fn topped_up(kept: [Int], weights: [Int]) -> List<Int> {
  require kept.size == part_count, weights.size == part_count
  require kept.sum() <= whole, 0 < weights.sum() <= part_count * whole
  require every part in 0..part_count { kept[part] >= 0 and weights[part] >= 0 }

  spec spare = whole - kept.sum()
  claim result.size == part_count and result.sum() == whole
  claim every part, share in result {
    kept[part] <= share <= whole and share == kept[part] + steady_part(spare, weights, part)
  }

  claim every part, share in result {
    if weights[part] == 0 or spare == weights.sum() { share == kept[part] + weights[part] }
  }

  extras = divide_steadily(whole - kept.sum(), weights)
  List.filled_by(part_count, part => kept[part] + extras[part])
}

proof fn sums_add(first: [Int], second: [Int], both: [Int]) {
  require first.size == both.size, second.size == both.size
  require every i in 0..both.size { first[i] + second[i] == both[i] }

  claim first.sum() + second.sum() == both.sum()
}
