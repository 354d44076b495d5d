import ./samples { closed }
import ./terms { Leg, Train }

test "a plan that's out of the trains' way costs nothing" {
  expect json.encode(Disruption.caused_by(samples.terms(), [closed("AB1", 0, 120)]))
    == `{"delays":[],"cancellations":[],"charge":0.00}`
}

test "delays and cancellations are listed at their own class's rates, and added up" {
  disruption = Disruption.caused_by(samples.terms(), [closed("AB1", 0, 511), closed("AB2", 0, 511)])
  expect disruption.delays == [Delay { train: "L2", minutes: 26, charge: 533 }]
  expect disruption.cancellations == [Cancellation { train: "X1", at: "Ash", charge: 5000 }]
  expect disruption.charge == 5533
}

test "a timetable with conflicts of its own is refused" {
  var terms = samples.terms()
  expect check_runs_on_time(terms) succeeds
  terms.line[0].tracks = ["AB1"]
  expect check_runs_on_time(terms) fails e and e.public_message().starts_with("timetable[1]:")
}

test "trains don't look ahead, so this timetable is refused though two tracks could carry it" {
  var terms = samples.terms()
  terms.timetable = [("a", 20, 30), ("b", 20, 40), ("c", 40, 60), ("back", 40, 60)].map(
    ((name, departs, arrives)) => {
      (from, to) = if name == "back" { ("Birch", "Ash") } else { ("Ash", "Birch") }
      Train { name, class: "local", from, to, legs: [Leg { departs, arrives }] }
    }
  )

  expect check_runs_on_time(terms) fails e and e.public_message().starts_with("timetable[3]:")
}
