// Divides a whole number in proportion to some weights, so that the parts add up to it exactly.
// Each part is rounded down, and what's left goes to those with the largest remainders.
pub fn apportion(total: Int, weights: [Int]) -> List<Int> {
  require total >= 0, weights.sum() > 0
  require every weight in weights { weight >= 0 }

  claim result.size == weights.size and result.sum() == total

  // Each part is less than one away from its exact value.
  claim every i, part in result {
    part >= 0 and (part * weights.sum() - total * weights[i]).abs() < weights.sum()
  }

  whole = weights.sum()
  var parts = List<Int>(), remainders = List<Int>()
  for at, weight in weights {
    invariant parts.size == at and remainders.size == at
    invariant parts.sum() * whole + remainders.sum() == total * weights[..at].sum()
    invariant every i in 0..at {
      parts[i] >= 0
        and 0 <= remainders[i] < whole
        and parts[i] * whole + remainders[i] == total * weights[i]
    }

    parts.push(total * weight / whole)
    remainders.push(total * weight % whole)
  }

  for given in parts.sum()..total {
    invariant parts.size == weights.size and remainders.size == weights.size
    invariant parts.sum() == given and remainders.sum() == (total - given) * whole
    invariant every i in 0..parts.size {
      parts[i] >= 0
        and remainders[i].abs() < whole
        and parts[i] * whole + remainders[i] == total * weights[i]
    }

    largest = remainders.find_max_by(remainder => remainder) else panic("there are no weights")
    prove remainders[largest] > 0
    parts[largest] += 1
    remainders[largest] -= whole
  }

  parts
}

expect apportion(1000, [1, 1, 1]) == [334, 333, 333]
expect apportion(10, [14, 0, 27, 59]) == [1, 0, 3, 6]
expect apportion(0, [3, 4]) == [0, 0]
