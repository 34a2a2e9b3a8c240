// Everything that the page saves.
import json { Json }
import ./example { example_setup, example_split }
import ./setup { Setup }
import ./split { Split }

pub data Study { setup: Setup, split: Split }

pub Study is Json

pub fn example_study() -> Study { Study { setup: example_setup(), split: example_split() } }
