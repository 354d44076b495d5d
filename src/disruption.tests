import ./samples { ash_to_birch, birch_to_ash, closed }

test "a plan that's out of the trains' way costs nothing" {
  expect json.encode(Disruption.caused_by(samples.terms(), [closed("AB1", 0, 120)]))
    == `{"delays":[],"cancellations":[],"charge":0.00}`
}

test "delays and cancellations are listed at their own class's rates, and added up" {
  disruption = Disruption.caused_by(samples.terms(), [closed("AB1", 0, 511), closed("AB2", 0, 511)])
  expect disruption.delays == [Delay { train: "L2", minutes: 26, charge: 533 }]
  expect disruption.cancellations == [Cancellation { train: "X1", at: "Ash", charge: 5000 }]
  expect disruption.charge == 5533
}

test "a timetable with conflicts of its own is refused" {
  var terms = samples.terms()
  expect check_runs_on_time(terms) succeeds
  terms.line[0].tracks = ["AB1"]
  expect check_runs_on_time(terms) fails e and e.public_message().starts_with("timetable[1]:")
}

test "trains don't look ahead, so this timetable is refused though two tracks could carry it" {
  terms = samples.terms_on_one_section([
    ash_to_birch("a", "local", 20, 30),
    ash_to_birch("b", "local", 20, 40),
    ash_to_birch("c", "local", 40, 60),
    birch_to_ash("back", "local", 40, 60),
  ])

  expect check_runs_on_time(terms) fails e and e.public_message().starts_with("timetable[3]:")
}
