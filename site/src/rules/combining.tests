const unmarked: Sources = List.filled(6, Source.independent)
const one_ruler: Sources = [:independent, :independent, :independent, :independent, :a, :a]

test "independent errors add as squares" {
  expect combined_error([0, 0, 0, 0, 3000, 4000], unmarked) == 0.005
}

test "errors with a common source are added before they're mixed with the rest" {
  expect combined_error([0, 0, 0, 0, 3000, 4000], one_ruler) == 0.007
  expect combined_error([24_000, 0, 0, 0, 3000, 4000], one_ruler) == 0.025
  expect contributions([24, 0, 0, 0, 3, 4], one_ruler) == [576, 0, 0, 0, 21, 28]
}

test "different sources are independent of each other" {
  expect combined_error([1000, 2000, 0, 0, 1000, 3000], [:b, :b, :c, :c, :a, :a]) == 0.005
}

test "a source that only one measurement has changes nothing" {
  expect combined_error([3000, 4000, 0, 0, 0, 0], [:a, :b, :c, :independent, :c, :c]) == 0.005
}
