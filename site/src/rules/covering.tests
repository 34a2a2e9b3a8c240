import ./example { example_kits, example_setup }
import ./speeds { Sweep }

fn shoestring() -> Lineup {
  example_kits()[0].lineup(example_setup()) else panic("it's whole")
}

fn judged(lineup: Lineup, slowest: Tenths, fastest: Tenths, reserve: Share) -> Coverage {
  Goal { setup: example_setup(), reserve, speeds: SpeedRange { slowest, fastest } }.coverage(lineup)
}

test "both ends count, and so does the reserve" {
  expect judged(shoestring(), 292, 408, 0) == :covers
  expect judged(shoestring(), 292, 408, 50) == :uses_reserve
  expect judged(shoestring(), 300, 408, 50) == :covers
  expect judged(shoestring(), 300, 408, whole) == :uses_reserve
  expect judged(shoestring(), 291, 408, each(0, 50)) == :falls_short
  expect judged(shoestring(), 292, 409, each(0, 50)) == :falls_short
}

test "a kit falls short just when a test speed isn't among its good speeds" (
  first: u16,
  count: u8,
  reserve: Share,
) {
  slowest = Tenths(250 + Int(first) % 200)
  fastest = slowest + Tenths(count % 150)
  sweep = Sweep(example_setup(), shoestring())
  var is_good_throughout = true
  for speed in slowest..=fastest {
    if sweep.at(speed).fitness != :good { is_good_throughout = false }
  }

  expect (judged(shoestring(), slowest, fastest, reserve) == :falls_short) != is_good_throughout
}
