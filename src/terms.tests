import ./samples { leg }

// Returns the field that's at fault once the sample has been edited, or "" if none is.
fn flawed_field(change: fn(edit Terms)) -> Text {
  var terms = samples.terms()
  change(edit terms)
  terms.check() catch e { return error.field_of(e) }
  ""
}

test "a station may have any name" {
  expect "" == flawed_field(terms => {
    terms.line[0].from = "Alder"
    terms.timetable[0].from = "Alder"
    terms.timetable[1].to = "Alder"
  })
}

test "the sections join up, and no station or track is named twice" {
  expect flawed_field(terms => terms.line[1].from = "Elm") == "line[1].from"
  expect flawed_field(terms => terms.line[1].to = "Ash") == "line[1].to"
  expect flawed_field(terms => terms.line[1].tracks = ["BC1", "AB2"]) == "line[1].tracks"
}

test "a cancellation costs at least as much as the longest wait" {
  expect flawed_field(terms => terms.charges["express"].cancellation = 3000) == ""
  expect flawed_field(terms => terms.charges["express"].cancellation = 2999.99)
    == "charges.express.cancellation"
}

test "a train has its own name, a class with charges, and a leg for each section of its route" {
  expect flawed_field(terms => terms.timetable[1].name = "X1") == "timetable[1].name"
  expect flawed_field(terms => terms.timetable[1].class = "freight") == "timetable[1].class"
  expect flawed_field(terms => terms.timetable[0].to = "Elm") == "timetable[0]"
  expect flawed_field(terms => terms.timetable[0].from = "Birch") == "timetable[0]"
}

test "a train leaves a station no sooner than it arrives" {
  expect flawed_field(terms => terms.timetable[0].legs[1] = leg(490, 500)) == ""
  expect flawed_field(terms => terms.timetable[0].legs[1] = leg(489, 500)) == "timetable[0].legs[1]"
}

test "a job is on the line, and fits in the window" {
  expect flawed_field(terms => terms.work[0].track = "XY1") == "work[0].track"
  expect flawed_field(terms => terms.work[0].minutes = 1440) == ""
  expect flawed_field(terms => terms.work[0].minutes = 1441) == "work[0]"
  expect flawed_field(terms => terms.work[0].shortest_closure = 1441) == "work[0]"
}

test "there is some work, and no track has two jobs" {
  expect flawed_field(terms => terms.work = []) == "work"
  expect flawed_field(terms => terms.work = terms.work + terms.work) == "work[1].track"
}

test "there is no more work than a plan can hold, and no more than 100,000 legs" {
  expect flawed_field(terms => terms.work = List.filled(1001, terms.work[0])) == "work"

  long = Train { ..samples.terms().timetable[0], legs: List.filled(100_001, leg(480, 490)) }
  expect flawed_field(terms => terms.timetable = [long]) == "timetable"
}

test "a route follows the line in either direction" {
  terms = samples.terms()
  expect terms.route(terms.timetable[0]) is some(out) and out.section_of(1) == 1
  expect terms.route(terms.timetable[1]) is some(back) and back.section_of(1) == 0
  expect terms.route(Train { ..terms.timetable[0], to: "Ash", legs: [] }) is none
}
