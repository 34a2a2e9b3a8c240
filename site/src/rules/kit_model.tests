// A slow model of the search for the cheapest kit, and requests to try the search on.
import random
import ./cheapest_kit { KitRequest }
import ./combining { Source }
import ./covering { Goal }
import ./example { example_setup }
import ./instrument { Dollars, Instrument, total_cost }
import ./measurement { Measurement }
import ./pins { no_pins }
import ./setup { Setup }
import ./tenths { Tenths }
import ./test_speeds { SpeedRange }

pub fn request_for(setup: Setup, slowest: Tenths, fastest: Tenths) -> KitRequest {
  KitRequest(Goal { setup, reserve: 50, speeds: SpeedRange { slowest, fastest } }, no_pins)
}

// The model follows the rules' words. It tries every kit, in the order of the list, at every speed.
fn every_kit(request: KitRequest, taken: [Instrument]) -> List<List<Instrument>> {
  next = Measurement.all.get(taken.size) else return [copy taken]
  request.goal.setup.instruments
    .filter(it => it.kind == next.kind and it.is_available)
    .filter(it => (request.pins[taken.size] else it.id) == it.id)
    .flat_map(it => every_kit(request, taken + [it]))
}

// The square of a kit's error, which is none if an instrument is out of range.
fn model_square(setup: Setup, kit: [Instrument], tenths: Tenths) -> Int? {
  var square = 0, totals = [0, 0, 0, 0]
  for i, it in kit {
    reading = setup.readings.reading_at(Measurement.all[i], F64(tenths) / 10.0)
    if reading.lowest < it.low or reading.highest > it.high { return none }
    error = it.error(reading)
    if setup.sources[i] == :independent {
      square += error * error
    } else {
      totals[Int(setup.sources[i])] += error
    }
  }

  square + totals.sum(total => total * total)
}

pub fn model_covers(goal: Goal, kit: [Instrument]) -> Bool {
  budget = goal.setup.allowed() * goal.setup.allowed()
  for tenths in goal.speeds.slowest..=goal.speeds.fastest {
    square = model_square(goal.setup, kit, tenths) else return false
    if square * 1000 > budget * (1000 - goal.reserve) { return false }
  }

  true
}

pub fn model_cheapest(request: KitRequest) -> List<Instrument>? {
  goal = request.goal
  every_kit(request, [])
    .filter(kit => model_covers(goal, kit))
    .min_by(kit => (total_cost(kit), model_square(goal.setup, kit, goal.speeds.slowest) else 0))
}

// Few prices and some twins make ties common, and the ranges end near the test speeds' readings.
pub fn drawn_request(seed: u32) -> KitRequest {
  var rng = random.new(seed), setup = example_setup()
  setup.readings.drag_a = 1.5 + rng.float() * 0.1
  setup.readings.flow = if rng.below(2) == 0 { :laminar } else { :turbulent }
  setup.sources = List.filled_by(6, _ => Source.all[rng.below(4)])
  slowest = 150 + rng.below(280)
  speeds = SpeedRange { slowest: Tenths(slowest), fastest: Tenths(slowest + rng.below(12)) }
  for edit it in setup.instruments {
    it.cost = Dollars.units(rng.below(4) * 5000)
    it.is_available = rng.below(8) > 0
    if it.kind == :pressure_difference and rng.below(4) == 0 {
      near = setup.readings.reading_at(:dynamic_pressure, F64(slowest + rng.below(12) - 3) / 10.0)
      it.low = min(near.lowest, it.high - 1.0)
    }
  }

  for id in 19..22 {
    setup.instruments.push(Instrument { ..setup.instruments[rng.below(18)], id })
  }

  rng.shuffle(edit setup.instruments)
  pins = Measurement.all.map(measurement => {
    if rng.below(8) > 0 { return none }
    setup.instruments.last_where(it => it.kind == measurement.kind)?.id
  })

  KitRequest(Goal { setup, reserve: rng.below(4) * 100, speeds }, pins)
}

// 100 instruments, divided among the kinds so as to make the most kits, of which about half cover
// 20 m/s. A cent always buys the same accuracy, so hardly any draft can be dropped early.
pub fn hard_setup(source: Source) -> Setup {
  var rng = random.new(1), setup = Setup { ..example_setup(), instruments: [] }
  setup.sources = List.filled(6, source)
  setup.readings.top_speed = 340.0
  setup.readings.span = 375.0
  for id in 0..100 {
    measurement = Measurement.all[id % 6]
    part = rng.float()
    error = if source == :independent { (part * 0.95 / 3.0).sqrt() } else { part * 0.975 / 3.0 }
    effect = setup.readings.reading_at(measurement, 20.0).effect_per_unit
    setup.instruments.push(Instrument {
      id,
      name: "Model {id}",
      kind: measurement.kind,
      low: 0.0,
      high: 1e6,
      fixed_error: error * setup.readings.allowed_error() / effect,
      cost: Dollars.units(((1.0 - part) * 1e7).to_int_clamped(0, 10_000_000)),
    })
  }

  setup
}
