import ./samples { ash_to_birch, birch_to_ash, leg }

// Returns the field that's at fault once the sample has been edited, or "" if none is.
fn flawed_field(change: fn(edit Terms)) -> Text {
  var terms = samples.terms()
  change(edit terms)
  terms.check() catch e { return error.field_of(e) }
  ""
}

test "a station may have any name" {
  expect "" == flawed_field(terms => {
    terms.line[0].from = "Alder"
    terms.timetable[0].from = "Alder"
    terms.timetable[1].to = "Alder"
  })
}

test "the sections join up, and no station or track is named twice" {
  expect flawed_field(terms => terms.line[1].from = "Elm") == "terms.line[1].from"
  expect flawed_field(terms => terms.line[1].to = "Ash") == "terms.line[1].to"
  expect flawed_field(terms => terms.line[1].tracks = ["BC1", "AB2"]) == "terms.line[1].tracks"
}

test "a cancellation costs at least as much as the longest wait" {
  expect flawed_field(terms => terms.charges["express"].cancellation = 3000) == ""
  expect flawed_field(terms => terms.charges["express"].cancellation = 2999.99)
    == "terms.charges.express.cancellation"
}

test "a train has its own name, a class with charges, and a leg for each section of its route" {
  expect flawed_field(terms => terms.timetable[1].name = "X1") == "terms.timetable[1].name"
  expect flawed_field(terms => terms.timetable[1].class = "freight") == "terms.timetable[1].class"
  expect flawed_field(terms => terms.timetable[0].to = "Elm") == "terms.timetable[0]"
  expect flawed_field(terms => terms.timetable[0].from = "Birch") == "terms.timetable[0]"
}

test "a train leaves a station no sooner than it arrives" {
  expect flawed_field(terms => terms.timetable[0].legs[1] = leg(490, 500)) == ""
  expect flawed_field(terms => terms.timetable[0].legs[1] = leg(489, 500))
    == "terms.timetable[0].legs[1]"
}

test "a job is on the line, and fits in the window" {
  expect flawed_field(terms => terms.work[0].track = "XY1") == "terms.work[0].track"
  expect flawed_field(terms => terms.work[0].minutes = 1440) == ""
  expect flawed_field(terms => terms.work[0].minutes = 1441) == "terms.work[0]"
  expect flawed_field(terms => terms.work[0].shortest_closure = 1441) == "terms.work[0]"
}

test "there is some work, and no track has two jobs" {
  expect flawed_field(terms => terms.work = []) == "terms.work"
  expect flawed_field(terms => terms.work = terms.work + terms.work) == "terms.work[1].track"
}

test "there is no more work than a plan can hold, and no more than 100,000 legs" {
  expect flawed_field(terms => terms.work = List.filled(1001, terms.work[0])) == "terms.work"

  long = Train { ..samples.terms().timetable[0], legs: List.filled(100_001, leg(480, 490)) }
  expect flawed_field(terms => terms.timetable = [long]) == "terms.timetable"
}

test "a timetable with conflicts of its own is refused" {
  var terms = samples.terms()
  expect terms.check() succeeds
  terms.line[0].tracks = ["AB1"]
  expect terms.check() fails e and e.public_message().starts_with("terms.timetable[1]: is held up")
}

test "trains don't look ahead, so this timetable is refused though two tracks could carry it" {
  terms = samples.terms_on_one_section([
    ash_to_birch("a", "local", 20, 30),
    ash_to_birch("b", "local", 20, 40),
    ash_to_birch("c", "local", 40, 60),
    birch_to_ash("back", "local", 40, 60),
  ])

  expect terms.check() fails e and e.public_message().starts_with("terms.timetable[3]: is held up")
}

type Day = Int where 0 <= it <= 3
type Nudge = Int where -1 <= it <= 1

// The trains are in any order, and each sets out within a minute of a midnight, and runs past it.
test "terms are accepted just if some train sets out on the window's last day or later" (
  runs: List<(Day, Nudge)>,
  ends: (Day, Nudge),
) {
  var terms = Terms { ..samples.terms_until(1440 * (ends.0 + 1) + ends.1), timetable: [] }
  var days = Set<Int>(), days_with_trains = 0
  for (date, nudge) in runs {
    if not days.add(date) { continue }
    departs = 1440 * (date + 1) + nudge
    legs = List.filled_by(2, i => leg(departs + 10 * i, departs + 10 * i + 9))
    terms.timetable.push(Train { name: "L{date}", class: "local", from: "Ash", to: "Cedar", legs })
    days_with_trains = max(days_with_trains, if nudge < 0 { date + 1 } else { date + 2 })
  }

  days_in_window = if ends.1 > 0 { ends.0 + 2 } else { ends.0 + 1 }
  if runs.is_empty() or days_in_window <= days_with_trains {
    terms.check()
  } else {
    expect terms.check() fails e and error.field_of(e) == "terms.window.until"
  }
}

test "of several flaws, the one that's checked first is reported" {
  // Each edit adds a flaw that hides those before it.
  var terms = samples.terms_until(2880)
  expect terms.check() fails window and error.field_of(window) == "terms.window.until"
  terms.line[0].tracks = ["AB1"]
  expect terms.check() fails late and error.field_of(late) == "terms.timetable[1]"
  terms.work = []
  expect terms.check() fails work and error.field_of(work) == "terms.work"
  terms.timetable[1].name = "X1"
  expect terms.check() fails train and error.field_of(train) == "terms.timetable[1].name"
  terms.charges["local"].cancellation = 0
  expect terms.check() fails class and error.field_of(class) == "terms.charges.local.cancellation"
  terms.line[1].from = "Elm"
  expect terms.check() fails line and error.field_of(line) == "terms.line[1].from"
}

test "a route follows the line in either direction" {
  terms = samples.terms()
  expect terms.route(terms.timetable[0]) is some(out) and out.section_of(1) == 1
  expect terms.route(terms.timetable[1]) is some(back) and back.section_of(1) == 0
  expect terms.route(Train { ..terms.timetable[0], to: "Ash", legs: [] }) is none
}
