import random
import ./combining { Source }
import ./example { example_setup, example_split }
import ./instrument { Dollars }

// Prices have nothing to do with accuracy here, and often tie. Each instrument has a near twin.
fn drawn_setup(edit rng: random.Rng) -> Setup {
  var setup = example_setup()
  setup.sources = List.filled_by(6, _ => Source.all[rng.below(4)])
  for it in example_setup().instruments {
    fixed_error = it.fixed_error * [1.0, 0.9999, 1.5][rng.below(3)]
    setup.instruments.push(Instrument { ..it, id: it.id + 100, fixed_error })
  }

  for edit offered in setup.instruments { offered.cost = Dollars.units(rng.below(4) * 5000) }
  setup
}

fn expect_right_offers(seed: u32) {
  var rng = random.new(seed), from = example_split()
  setup = drawn_setup(edit rng)
  (part, held) = (rng.below(6), rng.below(6))
  from = from.moved(part, rng.below(30))
  from.set_locked(held, true)
  lines = List.filled_by(whole + 1, share => Plan(setup, from.moved(part, share)).lines[part])
  now = lines[from.shares[part]]
  for option in options(setup, now, from) {
    error = setup.error(option.instrument, now.measurement)
    if error <= now.allowance or option.standing == :out_of_range { continue }
    if lines.find_where(it => it.choice == option.instrument) is some(share) {
      expect option.standing == :needs_share(share)
    } else if lines.first_where(it => error <= it.allowance) is some(enough) {
      expect option.standing is :beaten_by(winner) and winner == enough.choice
    } else {
      expect option.standing == :too_coarse
    }
  }
}

test "what's offered for each instrument matches trying every position of the slider" {
  set_time_limit(120s)
  expect_right_offers(u32(each(0..40)))
}
