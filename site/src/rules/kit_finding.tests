import ./example { example_setup }
import ./instrument { total_cost }
import ./kit_model { drawn_request, model_cheapest, request_for }

test "with no kit, the lowest slowest speed that has one is offered" {
  expect find_kit(request_for(example_setup(), 150, 500)) is :too_slow(157, kit)
    and total_cost(kit) == 2495
  expect find_kit(request_for(example_setup(), 50, 80)) == :none_even_at_fastest
}

test "the fastest speed alone is offered, if it's the first that has a kit" {
  // The Microbalance would come into range at these speeds, and bring the lowest down further.
  var setup = example_setup()
  setup.instruments.retain(it => it.name != "Microbalance")
  expect find_kit(request_for(setup, 1, each(300, 119))) is :too_slow(119, _)
  expect find_kit(request_for(setup, 1, 118)) == :none_even_at_fastest
}

test "every measurement that one instrument can't read throughout is named" {
  var setup = example_setup()
  setup.readings.span = 5000.0

  // The Betz starts at 600 Pa and the others end there, so each speed has one, but none has them
  // all.
  for edit it in setup.instruments {
    if it.kind != :pressure_difference { continue }
    if it.id == 9 { it.low = 600.0 } else { it.high = 600.0 }
  }

  expect find_kit(request_for(setup, 200, 450)) == :unreadable([:dynamic_pressure, :span])
}

test "what's said when there's no kit matches trying every kit" (seed: u32) {
  var request = drawn_request(seed)

  // The wings are brought together until the kits run out, which is often within the test speeds.
  while find_kit(request) is :kit(_) {
    var goal = request.goal
    edit entered = goal.setup.readings
    entered.drag_a = entered.drag_b + (entered.drag_a - entered.drag_b) * 0.98
    request = KitRequest(goal, request.pins)
  }

  SpeedRange { slowest, fastest } = request.goal.speeds
  match find_kit(request) {
    :too_slow(offered, kit) => {
      expect model_cheapest(starting_at(request, offered)) == kit and offered > slowest
      expect model_cheapest(starting_at(request, offered - 1)) is none
    }
    :none_even_at_fastest => expect model_cheapest(starting_at(request, fastest)) is none
    else => expect model_cheapest(request) is none
  }
}
