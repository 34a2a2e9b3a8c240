import ./helpers { first_lineup }

test "a saved study in which two kits have one id is refused" {
  saved = json.encode(example_study())
  expect json.try_decode<Study>(saved) == example_study()
  clashing = saved.replace(`"id":2,"name":"All-rounder"`, `"id":1,"name":"All-rounder"`)
  expect clashing != saved and json.try_decode<Study>(clashing) is none
}

test "a file opens unless an instrument has no error, and then the first such is named" (
  changes: List<(u8, Bool, Bool, Bool, Bool)>,
) {
  var written = example_study()
  for (at, has_reading, has_scale, has_fixed, is_available) in changes {
    edit changed = written.setup.instruments[at % 18]
    changed.percent_of_reading = if has_reading { 1e-300 } else { 0.0 }
    changed.percent_of_scale = if has_scale { 0.1 } else { -0.0 }
    changed.fixed_error = if has_fixed { 2.0 } else { 0.0 }
    changed.is_available = is_available
  }

  text = json.encode(written)
  match written.setup.instruments.first_where(
    it => [it.percent_of_reading, it.percent_of_scale, it.fixed_error].all(part => part == 0.0)
  ) {
    some(first) => expect Study.from_file(text) fails PerfectInstrument { name: first.name }
    none => expect Study.from_file(text) == written
  }
}

test "of two perfect instruments the first is named, even if it's switched off" {
  var written = example_study()
  for at in [5, 14] { written.setup.instruments[at].fixed_error = 0.0 }
  written.setup.instruments[5].is_available = false
  expect Study.from_file(json.encode(written)) fails PerfectInstrument { name: "U-tube manometer" }
}

test "neither way of saving a kit adds instruments that are saved already" {
  var study = example_study()
  request = study.kit_request() else panic("the example has test speeds")
  ways = [KitToSave.budgets, :found(request, first_lineup())]
  expect study.save_kit("First", ways[each(0, 1)]) == :saved
  expect study.save_kit("Second", ways[each(0, 1)]) == :saved_already
  expect study.kits[3..].map(it => it.name) == ["First"]
}
