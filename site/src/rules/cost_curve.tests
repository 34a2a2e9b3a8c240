import ./combining { Source }
import ./example { example_setup, example_split }
import ./split { part_count }

test "the curve has the cost that every position really gives" {
  var setup = example_setup()
  setup.sources[5] = each(Source.a, Source.independent)
  var start = example_split()
  start.set_locked(split.reserve, false)
  part = each(0..part_count)

  var drawn = List<Dollars?>()
  for step in cost_curve(setup, start, part) {
    expect step.first == drawn.size
    drawn.grow_by(step.last - step.first + 1, step.cost)
  }

  expect drawn == List.filled_by(1001, share => Plan(setup, start.moved(part, share)).cost())
}

test "a locked share has no curve" {
  expect cost_curve(example_setup(), example_split(), split.reserve).is_empty()
}
