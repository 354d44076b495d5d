import ./samples

// Returns the field that's at fault once the sample's JSON has been edited, or "" if none is.
fn flawed_field(original: Str, replacement: Str) -> Text {
  edited = json.decode<Terms>(samples.terms_json.replace(original, replacement))
  edited.check() catch e { return error.field_of(e) }
  ""
}

test flawed_field {
  "Ash", "Alder"                                   => ""
  `"from": "Birch"`, `"from": "Elm"`               => "line[1].from"
  `"Birch", "to": "Cedar"`, `"Birch", "to": "Ash"` => "line[1].to"
  "BC2", "AB2"                                     => "line[1].tracks"
  "5000", "3000"                                   => ""
  "5000", "2999.99"                                => "charges.express.cancellation"
  "L2", "X1"                                       => "timetable[1].name"
  `"class": "local"`, `"class": "freight"`         => "timetable[1].class"
  `"Ash", "to": "Cedar"`, `"Ash", "to": "Elm"`     => "timetable[0]"
  `"Ash", "to": "Cedar"`, `"Birch", "to": "Cedar"` => "timetable[0]"
  "491", "490"                                     => ""
  "491", "489"                                     => "timetable[0].legs[1]"
  `"track": "AB1"`, `"track": "XY1"`               => "work[0].track"
  `"minutes": 120`, `"minutes": 1440`              => ""
  `"minutes": 120`, `"minutes": 1441`              => "work[0]"
  `"shortest_closure": 60`, `"shortest_closure": 1441` => "work[0]"
}

test "there is some work, and no track has two jobs" {
  terms = samples.terms()
  expect Terms { ..terms, work: [] }.check() fails e and error.field_of(e) == "work"
  expect Terms { ..terms, work: terms.work + terms.work }.check() fails twice
    and error.field_of(twice) == "work[1].track"
}

test "a route follows the line in either direction" {
  terms = samples.terms()
  expect terms.route(terms.timetable[0]) is some(out) and out.section_of(1) == 1
  expect terms.route(terms.timetable[1]) is some(back) and back.section_of(1) == 0
  expect terms.route(Train { ..terms.timetable[0], to: "Ash", legs: [] }) is none
}

test "there is no more work than a plan can hold, and no more than 100,000 legs" {
  terms = samples.terms()
  expect Terms { ..terms, work: List.filled(1001, terms.work[0]) }.check() fails work
    and error.field_of(work) == "work"

  long = Train { ..terms.timetable[0], legs: List.filled(100_001, terms.timetable[0].legs[0]) }
  expect Terms { ..terms, timetable: [long] }.check() fails legs
    and error.field_of(legs) == "timetable"
}
