import ./samples { closed, leg }

// In the sample, X1 crosses Ash-Birch from 480 to 490, and L2 comes back over it from 485 to 500.
fn outcomes(closures: [Closure]) -> List<Outcome> { run_trains(samples.terms(), closures).outcomes }

test "trains run on time if the closures are out of their way" {
  expect outcomes([]) == [:arrived(0), :arrived(0)]
  expect outcomes([closed("AB1", 0, 480), closed("AB1", 490, 600)]) == [:arrived(0), :arrived(0)]
}

test "opposing trains take turns on a single open track" {
  run = run_trains(samples.terms(), [closed("AB1", 420, 540)])
  expect run.outcomes == [:arrived(0), :arrived(7)]
  expect run.tracks["AB2"].passages_in_order().map(it => (it.enters, it.leaves))
    == [(480, 490), (492, 507)]
}

test "a train waits for a blocked section, and is canceled after a long wait" {
  expect outcomes([closed("AB1", 0, 510), closed("AB2", 0, 510)]) == [:arrived(30), :arrived(25)]
  expect outcomes([closed("AB1", 0, 511), closed("AB2", 0, 511)])
    == [:canceled("Ash"), :arrived(26)]
  expect outcomes([closed("AB1", 0, 999), closed("AB2", 0, 999)])
    == [:canceled("Ash"), :canceled("Birch")]
}

test "waits at several stations add up" {
  twenty_at_ash = [closed("AB1", 480, 500), closed("AB2", 480, 500)]
  expect outcomes(twenty_at_ash + [closed("BC1", 500, 521), closed("BC2", 500, 521)])[0]
    == :arrived(30)
  expect outcomes(twenty_at_ash + [closed("BC1", 500, 522), closed("BC2", 500, 522)])[0]
    == :canceled("Birch")
}

test "of two trains that are ready together, the one that's listed first goes first" {
  var terms = samples.terms()
  terms.timetable[0].legs = [leg(485, 495), leg(495, 500)]
  expect run_trains(terms, [closed("AB1", 0, 999)]).outcomes == [:arrived(0), :arrived(12)]
  terms.timetable.reverse()
  expect run_trains(terms, [closed("AB1", 0, 999)]).outcomes == [:arrived(0), :arrived(17)]
}

test "a lower train keeps clear of the legs that a higher one ran before it was canceled" {
  terms = samples.terms_with_slow_local(express_priority: 1)
  closures = [closed("AB1", 0, 999), closed("BC1", 480, 999), closed("BC2", 480, 999)]
  expect run_trains(terms, closures).outcomes == [:canceled("Birch"), :arrived(13)]
}
