import ./samples { closed }

test "a plan that's out of the trains' way costs nothing" {
  expect json.encode(Disruption.caused_by(samples.terms(), [closed("AB1", 0, 120)]))
    == `{"delays":[],"cancellations":[],"charge":0.00}`
}

test "delays and cancellations are listed at their own class's rates, and added up" {
  disruption = Disruption.caused_by(samples.terms(), [closed("AB1", 0, 511), closed("AB2", 0, 511)])
  expect disruption.delays == [Delay { train: "L2", minutes: 26, charge: 533 }]
  expect disruption.cancellations == [Cancellation { train: "X1", at: "Ash", charge: 5000 }]
  expect disruption.charge == 5533
}
