import ./example { example_kits, example_setup }
import ./speeds { sweep }

fn shoestring() -> Lineup {
  example_kits()[0].lineup(example_setup()) else panic("it's whole")
}

fn judged(lineup: Lineup, slowest: Int, fastest: Int, reserve: Share) -> Coverage {
  Goal { setup: example_setup(), reserve, speeds: SpeedRange { slowest, fastest } }.coverage(lineup)
}

test "both ends count, and so does the reserve" {
  expect judged(shoestring(), 292, 408, 0) == :covers
  expect judged(shoestring(), 292, 408, 50) == :uses_reserve
  expect judged(shoestring(), 300, 408, 50) == :covers
  expect judged(shoestring(), 300, 408, whole) == :uses_reserve
  expect judged(shoestring(), 291, 408, each(0, 50)) == :falls_short
  expect judged(shoestring(), 292, 409, each(0, 50)) == :falls_short
}

test "a kit falls short just when a test speed isn't among its good speeds" (
  first: u16,
  count: u8,
  reserve: Share,
) {
  slowest = 250 + Int(first) % 200
  fastest = slowest + count % 150
  trials = sweep(example_setup(), shoestring())[slowest - 1..fastest]
  expect (judged(shoestring(), slowest, fastest, reserve) == :falls_short)
    == trials.any(it => it.fitness != :good)
}
