// What happens when a tender closes: each bid is opened and judged, and then they're ranked.
import server/http
import server/jobs
import server/rules
import server/saved_state { Tx }
import ./access
import ./disruption { Disruption }
import ./lookups
import ./ranking { rank, Score }
import ./state { Bid, database, State }

pub fn add_job(edit router: http.Router<Text>) { router.background(close_tenders) }

fn close_tenders() {
  // Whatever was judged before this start may be the work of a build that ran trains differently.
  for id in being_judged(database.state()) {
    database.change(rules.no_caller(), (state, _) => restart_judging(edit state, id))
  }

  jobs.when_due(database, state => state.tenders.times(it => it.closing), advance)
}

fn being_judged(state: State) -> List<Text> {
  claim every id: Text {
    result.has(id) == (state.tenders.row(id)?.stage is some(:judging(_)))
  }

  state.tenders.all().keys().filter(id => state.tenders.get(id)?.stage is some(:judging(_)))
}

fn restart_judging(edit state: State, id: Str) {
  claim every bidder: Text { state.disruptions.row((id, bidder)) is none }

  var tender = state.tenders.get(id) else panic("a tender is never removed")
  if tender.stage is not :judging(_) { panic("only this job ends a tender's judging") }
  for (_, bidder) in state.disruptions.all().under(id).keys() {
    // No other tender's bids are touched.
    invariant every key: (Text, Text) {
      identical(state.disruptions.row(key), (old state).disruptions.row(key))
        or (key.0 == id and state.disruptions.row(key) is none)
    }

    state.disruptions.remove((id, bidder))
  }

  tender.stage = :judging(0)
  state.tenders.put(id, tender)
}

// Takes a tender one step on. Each bid is judged in a change of its own, so that other writers
// wait for only one run of the timetable.
fn advance(edit state: State, edit tx: Tx, id: Str) {
  var tender = state.tenders.get(id) else panic("a tender that's due is there")
  match tender.stage {
    :bidding => {
      if tx.now < tender.closes_at { panic("a tender isn't due before it closes") }
      tender.stage = :judging(0)
    }
    :judging(judged) => {
      if bidders(state, id).get(judged) is some(bidder) {
        judge(edit state, id, bidder)
        tender.stage = :judging(judged + 1)
      } else {
        tender.stage = :ranked(rank_bids(state, id))
      }
    }
    :ranked(_) | :canceled => panic("a tender that has ended isn't due")
  }

  state.tenders.put(id, tender)
}

fn bidders(state: State, id: Str) -> List<Text> {
  claim every bidder: Text {
    result.has(bidder) == (state.bids.row((id, bidder)) is not none)
  }

  claim every j in 0..result.size {
    every i in 0..j { result[i] != result[j] }
  }

  state.bids.all().under(id).keys().map(((_, bidder)) => bidder)
}

fn judge(edit state: State, id: Str, bidder: Str) {
  plan = opened(state, id, bidder).closures
  state.disruptions.insert((id, bidder), Disruption.caused_by(lookups.terms_of(state, id), plan))
}

fn rank_bids(state: State, id: Str) -> List<Score> {
  claim state.has_scores(id, result) and ranking.is_in_order(result)

  scores = bidders(state, id).map(bidder => score(state, id, bidder))
  prove state.has_scores(id, scores)
  rank(scores)
}

fn score(state: State, id: Str, bidder: Str) -> Score {
  Bid { contractor, price, sealed_at, .. } = opened(state, id, bidder)
  disruption =
    state.disruptions.read((id, bidder), it => it.charge) else panic("every bid is judged")
  Score { bidder, contractor, price, disruption, sealed_at }
}

fn opened(state: State, id: Str, bidder: Str) -> Bid {
  access.opened_bid(state, id, bidder) else panic("the bids are open while they're judged")
}
