// What the tests of the rules share.
import ./example { example_setup, example_split }
import ./plan { Plan }
import ./speeds { Lineup }

// The instruments that the example's shares choose.
pub fn first_lineup() -> Lineup { Plan(example_setup(), example_split()).chosen() }
