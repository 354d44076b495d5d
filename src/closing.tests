import server/private_rows { Private }
import ./samples { closed }
import ./state { Tender }

test "a bid that an earlier build sealed is ranked, even if it closes a track with no job" {
  closes_at = Moment.epoch() + 1h
  var state = State {}
  state.tenders.insert("t", Tender { title: "Rails", closes_at })
  state.terms.insert("t", samples.terms())
  state.bids.put(("t", "cy"), Private("cy", Bid {
    contractor: "cy",
    price: 100,
    closures: [closed("AB1", 0, 511), closed("AB2", 0, 511)],
    sealed_at: Moment.epoch(),
  }))

  // The steps end the bidding, judge the bid and rank it.
  for _ in 0..3 {
    before = copy state
    var tx = saved_state.fake_tx("", closes_at, 0)
    advance(edit state, edit tx, "t")
    saved_state.run_rules(before, state, edit tx)
    expect tx.broken_rule is none
  }

  expect lookups.ranking_of(state, "t").map(it => (it.contractor, it.total())) == [("cy", 5633)]
}
