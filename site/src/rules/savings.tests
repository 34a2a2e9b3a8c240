test "the cheapest saving is below the present cost, and is the widest of its price" {
  steps = [
    Step { first: 0, last: 9, cost: none },
    Step { first: 10, last: 10, cost: 600 },
    Step { first: 11, last: 500, cost: 900 },
    Step { first: 501, last: 520, cost: 600 },
  ]

  expect cheapest_saving(steps, 900) == steps[3] and cheapest_saving(steps, none) == steps[3]
  expect cheapest_saving(steps, 600) is none and cheapest_saving(steps[..1], none) is none
}
