import ./combining { Source }
import ./example { example_setup }
import ./kit_model { drawn_request, hard_setup, model_cheapest, model_covers, request_for }
import ./measurement { Kind }
import ./setup { Setup }
import ./tenths { Tenths }

fn ids(request: KitRequest) -> List<Int>? { (try cheapest_kit(request)).map(it => it.id) }

test "of two kits at one price, the one with the smaller error wins" {
  // The free tape measure, which is listed before the steel rule, could read the span.
  expect ids(request_for(example_setup(), 250, 408)) == [2, 8, 10, 12, 16, 16]
}

test "with any sources, pins and ties, it matches trying every kit at every speed" (seed: u32) {
  request = drawn_request(seed)
  expect ids(request) == model_cheapest(request).map(kit => kit.map(it => it.id))
}

test "a kit that rounding lets through at the slowest speed, but not at the next, isn't chosen" {
  var setup = Setup { ..example_setup(), instruments: [] }
  for kind in Kind.all {
    setup.instruments.push(Instrument {
      id: Int(kind),
      name: "Exact",
      kind,
      low: 0.0,
      high: 1e4,
      cost: 1,
    })
  }

  // This one's error is so near to all that's allowed that the last digit of a float decides.
  setup.instruments.push(Instrument {
    ..setup.instruments[0],
    id: 9,
    percent_of_reading: 1.6666000001,
    cost: 0,
  })

  var near_misses = 0
  for slowest in Tenths(200)..Tenths(300) {
    var request = request_for(setup, slowest, slowest + 2)
    request.goal.reserve = 0
    expect ids(request) == model_cheapest(request).map(kit => kit.map(it => it.id))
    if search_for_kit(request, tries_every_speed: false) != cheapest_kit(request) {
      near_misses += 1
    }
  }

  expect near_misses > 0
}

test "a hard list of 100 instruments is searched" {
  request = request_for(hard_setup(each(Source.independent, Source.a)), 200, 3400)
  expect cheapest_kit(request) is some(kit) and model_covers(request.goal, kit)
}
