// These tests break each rule in `State.rules` on purpose. The routes never do, so nothing else
// would notice if a rule were weakened or removed.

test "only the division publishes a tender" {
  var after = State {}, tx = saved_state.fake_tx("ann", Moment.epoch())
  after.tenders.insert("t", Tender { title: "Rails", closes_at: Moment.epoch() + 1h })
  saved_state.run_rules(State {}, after, edit tx)
  expect tx.broken_rule is not none
}
