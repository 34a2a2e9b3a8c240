import ./combining { Source }

const unmarked: Sources = List.filled(6, Source.independent)
const one_ruler: Sources = [:independent, :independent, :independent, :independent, :a, :a]

test "a quarter of the square allows half of the error" {
  expect allowance(20_000, [250, 750, 0, 0, 0, 0, 0], unmarked, 0) == 10_000
  expect allowance(20_000, [250, 750, 0, 0, 0, 0, 0], unmarked, 2) == 0
}

test "measurements with a common source divide one limit" {
  shares = [750, 0, 0, 0, 50, 200, 0]
  expect allowance(20_000, shares, one_ruler, 4) == 2000
  expect allowance(20_000, shares, one_ruler, 5) == 8000
}

test "a limit within a common source is rounded only once" {
  // 16,666 × 170 / √171,000 is 6851.4.
  expect allowance(16_666, [829, 0, 0, 0, 170, 1, 0], one_ruler, 4) == 6851
}

test "a growing share doesn't loosen its partner's limit by rounding" {
  expect allowance(500, [746, 0, 0, 0, 170, 84, 0], one_ruler, 4) == 168
  expect allowance(500, [745, 0, 0, 0, 170, 85, 0], one_ruler, 4) == 168
}

test "the whole of the largest error doesn't overflow" {
  expect allowance(ppm.max_error, [0, 0, 0, 0, 1000, 0, 0], one_ruler, 4) == ppm.max_error
}
