import ./combining { Source }

const unmarked: Sources = List.filled(6, Source.independent)
const one_ruler: Sources = [:independent, :independent, :independent, :independent, :a, :a]

test "a quarter of the square allows half of the error" {
  expect allowance(20_000, [250, 750, 0, 0, 0, 0, 0], unmarked, 0) == 10_000
  expect allowance(20_000, [250, 750, 0, 0, 0, 0, 0], unmarked, 2) == 0
}

test "measurements with a common source divide one limit" {
  shares = [750, 0, 0, 0, 50, 200, 0]
  expect allowance(20_000, shares, one_ruler, 4) == 2000
  expect allowance(20_000, shares, one_ruler, 5) == 8000
}
