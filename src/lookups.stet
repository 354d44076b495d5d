// Finds a tender's rows for the routes and the closing job, or fails with a route's refusal.
import error
import ./access
import ./disruption { Disruption }
import ./ranking { Score }
import ./state { Bid, State }
import ./terms { Terms }

pub fn terms_of(state: State, id: Str) -> Terms { error.found(state.terms.get(id)) }

pub fn check_open(state: State, id: Str, now: Moment) {
  if not error.found(state.tenders.get(id)).takes_bids(now) {
    fail error.conflict("bidding has ended", code: "closed")
  }
}

pub fn ranking_of(state: State, id: Str) -> List<Score> {
  :ranked(scores) = error.found(state.tenders.get(id)).stage
    else fail error.conflict("this tender has no ranking", code: "not_ranked")
  scores
}

// Returns the bid behind one of this tender's scores, and what its plan was judged to cause.
pub fn ranked_bid(state: State, id: Str, score: Score) -> (Bid, Disruption) {
  bid = access.opened_bid(state, id, score.bidder) else panic("a ranked bid is open")
  disruption = state.disruptions.get((id, score.bidder)) else panic("a ranked bid was judged")
  (bid, disruption)
}
