import ./samples { closed }
import ./state { Stage, Tender }

// Judging is over too soon for a test of the running server to be sure of meeting it.
test "a trial has a place only once its tender is ranked" {
  stage: Stage = each(:bidding, :judging(0), :judging(1), :canceled, :ranked([]))
  var state = State {}
  state.tenders.insert("t", Tender { title: "Rails", closes_at: Moment.epoch(), stage })
  state.terms.insert("t", samples.terms())

  tried = trial_reply(state, "t", Trial { closures: [closed("AB1", 420, 540)], price: 1 })
  expect tried.total == 144.50
  expect tried.rank == some(if stage is :ranked(_) { some(1) } else { none })
}
