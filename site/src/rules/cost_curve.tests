import ./combining { Source }
import ./example { example_setup, example_split }
import ./split { part_count }

// The cost that's drawn at each position.
fn drawn_costs(setup: Setup, start: Split, part: Part) -> List<Dollars?> {
  var drawn = List<Dollars?>()
  for step in cost_curve(setup, start, part) {
    expect step.first == drawn.size
    drawn.grow_by(step.last - step.first + 1, step.cost)
  }

  drawn
}

test "the curve has the cost that every position really gives" {
  var setup = example_setup()
  setup.sources[5] = each(Source.a, Source.independent)
  var start = example_split()
  start.set_locked(split.reserve, false)
  part = each(0..part_count)
  expect drawn_costs(setup, start, part)
    == List.filled_by(1001, share => Plan(setup, start.moved(part, share)).cost())
}

test "small shares in a common source don't hide a stretch that has no kit" {
  var setup = example_setup()
  setup.readings.drag_a = 1.7
  setup.sources = [:a, :b, :independent, :b, :b, :a]
  var start = Split([13, 618, 155, 3, 7, 154, 50])
  start.set_locked(2, true)

  drawn = drawn_costs(setup, start, 0)
  expect drawn[431] is none
  expect drawn == List.filled_by(846, share => Plan(setup, start.moved(0, share)).cost())
}

test "a locked share has no curve" {
  expect cost_curve(example_setup(), example_split(), split.reserve).is_empty()
}
