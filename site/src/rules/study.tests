test "a saved study in which two kits have one id is refused" {
  saved = json.encode(example_study())
  expect json.try_decode<Study>(saved) == example_study()
  clashing = saved.replace(`"id":2,"name":"All-rounder"`, `"id":1,"name":"All-rounder"`)
  expect clashing != saved and json.try_decode<Study>(clashing) is none
}
