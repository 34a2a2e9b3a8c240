// A kit under Wind speeds, as both its card and its line on the chart know it.
import ../rules/kit { Kit }
import ../rules/measurement { Measurement }
import ../rules/setup { Setup }
import ../rules/speeds { Lineup }

pub type ShownKit = saved(Kit) | unsaved(Lineup) | found(Lineup)

pub fn ShownKit.name(self) -> Text {
  match self {
    :saved(saved) => saved.name
    :unsaved(_) => "The budget's kit, not yet saved"
    :found(_) => "The cheapest kit"
  }
}

const saved_looks: List<Literal> = ["kit-0", "kit-1", "kit-2", "kit-3", "kit-4", "kit-5"]

// The class in style.css that gives it its color and its kind of line.
pub fn ShownKit.look(self) -> Literal {
  match self {
    :saved(saved) => saved_looks[saved.id.floor_mod(saved_looks.size)]
    :unsaved(_) => "kit-unsaved"
    :found(_) => "kit-found"
  }
}

// This is none if a saved kit has lost an instrument.
pub fn ShownKit.lineup(self, setup: Setup) -> Lineup? {
  match self {
    :saved(saved) => saved.lineup(setup)
    :unsaved(lineup) | :found(lineup) => lineup
  }
}

// A kit that has lost an instrument still has its ids, and the others may need a warning.
pub fn ShownKit.instrument_id(self, measurement: Measurement) -> Int {
  match self {
    :saved(saved) => saved.instrument_ids[Int(measurement)]
    :unsaved(lineup) | :found(lineup) => lineup[Int(measurement)].id
  }
}
