// These tests break each rule in `State.rules` on purpose. The routes never do, so nothing else
// would notice if a rule were weakened or removed.
import ./samples { closed }

const closes_at = Moment.epoch() + 1h
const early = closes_at - 1ms

fn published() -> State {
  var state = State {}
  state.tenders.insert("t", Tender { title: "Rails", closes_at })
  state.terms.insert("t", samples.terms())
  approve(edit state, "ann")
  state
}

// Returns the name of the rule that this edit breaks, or "" if it's allowed.
fn broken_rule(before: State, user: Str, now: Moment, make_edit: fn(edit State)) -> Text {
  role = if user == "division" { division_role } else { 0 }
  var after = copy before, tx = saved_state.fake_tx(user, now, role)
  make_edit(edit after)
  saved_state.run_rules(before, after, edit tx)
  if tx.broken_rule is some(e) { "{e.text()}" } else { "" }
}

test "only the division publishes a tender" {
  tender = Tender { title: "Rails", closes_at }
  expect broken_rule(State {}, "division", early, state => state.tenders.put("t", tender)) == ""
  expect broken_rule(State {}, "ann", early, state => state.tenders.put("t", tender))
    .contains("publishes")
  expect broken_rule(State {}, "ann", early, state => state.terms.put("t", samples.terms()))
    .contains("publishes")
}

test "published terms never change" {
  emptied = Terms { ..samples.terms(), timetable: [] }
  expect broken_rule(published(), "division", early, state => state.terms.put("t", emptied))
    .contains("never change")
  expect broken_rule(published(), "division", early, state => state.terms.remove("t"))
    .contains("never change")
}

fn approve(edit state: State, name: Str) { state.contractors.put(name, Contractor { name }) }

test "only the division approves a contractor" {
  expect broken_rule(State {}, "division", early, state => approve(edit state, "ann")) == ""
  expect broken_rule(State {}, "ann", early, state => approve(edit state, "ann"))
    .contains("approves")
}

fn seal(edit state: State, bidder: Str, closures: Closures = [closed("AB1", 0, 120)]) {
  bid = Bid { contractor: bidder, price: 100, closures, sealed_at: early }
  state.bids.put(("t", bidder), Private(bidder, bid))
}

fn with_bid() -> State {
  var state = published()
  seal(edit state, "ann")
  state
}

test "a bid is an approved contractor's own" {
  expect broken_rule(published(), "ann", early, state => seal(edit state, "ann")) == ""
  expect broken_rule(published(), "bo", early, state => seal(edit state, "ann")).contains("own")
  expect broken_rule(published(), "bo", early, state => seal(edit state, "bo")).contains("own")
  expect broken_rule(with_bid(), "division", early, state => state.bids.clear()).contains("own")
}

test "no bid changes after closing" {
  expect broken_rule(published(), "ann", closes_at, state => seal(edit state, "ann"))
    .contains("closing")
  expect broken_rule(with_bid(), "ann", closes_at, state => state.bids.clear()).contains("closing")
}

test "a bid has its true name and time" {
  expect broken_rule(published(), "ann", early - 1ms, state => seal(edit state, "ann"))
    .contains("name and time")

  var renamed = published()
  renamed.contractors.put("ann", Contractor { name: "anne" })
  expect broken_rule(renamed, "ann", early, state => seal(edit state, "ann"))
    .contains("name and time")
}

test "every bid closes tracks just for the work, on the line and in the window, with no minute twice" {
  plan: Closures = each(
    [closed("AB1", 0, 119)],
    [closed("AB1", 0, 60), closed("AB1", 0, 60)],
    [closed("AB1", 1321, 1441)],
    [closed("AB1", 0, 120), closed("XY1", 0, 9)],
    [closed("AB1", 0, 120), closed("AB2", 0, 9)],
  )

  expect broken_rule(published(), "ann", early, state => seal(edit state, "ann", plan))
    .contains("work")
}

fn move_to(edit state: State, stage: Stage) {
  _ = state.tenders.update("t", tender => { tender.stage = stage })
}

fn judged() -> State {
  var state = with_bid()
  move_to(edit state, :judging(1))
  state.disruptions.put(("t", "ann"), Disruption.caused_by(samples.terms(), []))
  state
}

const anns_score = Score {
  bidder: "ann",
  contractor: "ann",
  price: 100,
  disruption: 0,
  sealed_at: early,
}

fn ranked() -> State {
  var state = judged()
  move_to(edit state, :ranked([anns_score]))
  state
}

fn broken_by_move(before: State, now: Moment, stage: Stage) -> Text {
  broken_rule(before, "", now, state => move_to(edit state, stage))
}

test "a tender closes once, on time" {
  expect broken_by_move(with_bid(), closes_at, :judging(0)) == ""
  expect broken_by_move(with_bid(), early, :judging(0)).contains("on time")
  expect broken_by_move(judged(), early, :bidding).contains("on time")
  expect broken_by_move(ranked(), closes_at, :judging(0)).contains("on time")

  extended = Tender { title: "Rails", closes_at: closes_at + 1h }
  expect broken_rule(with_bid(), "division", early, state => state.tenders.put("t", extended))
    .contains("on time")
  expect broken_rule(ranked(), "division", closes_at, state => state.tenders.remove("t"))
    .contains("on time")
  expect broken_by_move(ranked(), closes_at, :ranked([])).contains("on time")
  expect broken_by_move(with_bid(), closes_at, :ranked([anns_score])).contains("on time")
}

fn start_over(edit state: State) {
  state.disruptions.clear()
  move_to(edit state, :judging(0))
}

test "a bid is judged once, unless its tender's judging starts over before it's ranked" {
  expect broken_rule(judged(), "", closes_at, state => state.disruptions.clear())
    .contains("judged once")
  expect broken_rule(ranked(), "", closes_at, state => state.disruptions.clear())
    .contains("judged once")
  expect broken_rule(judged(), "", closes_at, start_over) == ""
  expect broken_rule(ranked(), "", closes_at, start_over).contains("on time")
}

test "a ranking has every bid, as it was judged" {
  expect broken_by_move(judged(), closes_at, :ranked([anns_score])) == ""
  expect broken_by_move(judged(), closes_at, :ranked([])).contains("ranking")
  expect broken_by_move(judged(), closes_at, :ranked([anns_score, anns_score])).contains("ranking")
  expect broken_by_move(judged(), closes_at, :ranked([Score { ..anns_score, price: 99 }]))
    .contains("ranking")
  expect broken_by_move(judged(), closes_at, :ranked([Score { ..anns_score, disruption: 1 }]))
    .contains("ranking")
  expect broken_by_move(judged(), closes_at, :ranked([Score { ..anns_score, contractor: "bo" }]))
    .contains("ranking")
  expect broken_by_move(judged(), closes_at, :ranked([
    Score { ..anns_score, sealed_at: closes_at },
  ])).contains("ranking")
}

test "a ranking has the lowest total first" {
  var state = judged()
  seal(edit state, "bo")
  state.disruptions.put(("t", "bo"), Disruption.caused_by(samples.terms(), [
    closed("AB1", 420, 540),
  ]))
  bos_score = Score { ..anns_score, bidder: "bo", contractor: "bo", disruption: 143.50 }
  expect broken_by_move(state, closes_at, :ranked([anns_score, bos_score])) == ""
  expect broken_by_move(state, closes_at, :ranked([bos_score, anns_score])).contains("in order")
}

fn bill(edit state: State, contractor: Str) {
  terms = samples.terms()
  nothing = overruns.bill_for(terms, [], Disruption.caused_by(terms, []), [])
  state.reports.put("t", Private(contractor, Report {
    closures: [],
    reported_at: closes_at,
    bill: nothing,
  }))
}

test "only the winner is billed, and only by the division" {
  expect broken_rule(ranked(), "division", closes_at, state => bill(edit state, "ann")) == ""
  expect broken_rule(ranked(), "division", closes_at, state => bill(edit state, "bo"))
    .contains("winner")
  expect broken_rule(judged(), "division", closes_at, state => bill(edit state, "ann"))
    .contains("winner")
  expect broken_rule(ranked(), "ann", closes_at, state => bill(edit state, "ann"))
    .contains("division")
}

test "only the division cancels a tender, and only before closing" {
  expect broken_rule(with_bid(), "division", early, state => move_to(edit state, :canceled)) == ""
  expect broken_rule(with_bid(), "ann", early, state => move_to(edit state, :canceled))
    .contains("division")
  expect broken_rule(with_bid(), "division", closes_at, state => move_to(edit state, :canceled))
    .contains("on time")
}
