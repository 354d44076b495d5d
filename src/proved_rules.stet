// The rules that `State.rules` has proved for every change. They never run, so they cost nothing.
part of state

import ./running

spec fn State.bid(self, id: Str, bidder: Str) -> Bid? {
  stored = try @bids.row((id, bidder))
  stored.read(private_rows.read_as(stored.owner))
}

// A tender is published together with its terms, and closes no later than their window opens.
spec fn tenders_have_terms(before: State, after: State) -> Bool {
  every id: Text {
    if before.tenders.row(id) is none and after.tenders.row(id) is some(tender) {
      after.terms.row(id) is some(terms)
        and tender.closes_at <= terms.starts_at + 1m * terms.window.from
    }
  }
}

// A plan is only judged after closing, and only against the terms of the tender that it was bid on.
spec fn judged_by_own_terms(before: State, after: State) -> Bool {
  every id: Text {
    every bidder: Text {
      if before.disruptions.row((id, bidder)) is none
          and after.disruptions.row((id, bidder)) is some(judged) {
        before.tenders.row(id)?.stage is some(:judging(_))
          and after.bid(id, bidder) is some(bid)
          and after.terms.row(id) is some(terms)
          and judged == Disruption.of(terms, running.run_trains(terms, bid.closures).outcomes)
      }
    }
  }
}

// The ranking that a change gave this tender, if it gave it one.
spec fn new_ranking(before: State, after: State, id: Text) -> List<Score>? {
  some(:ranked(scores)) = after.tenders.row(id)?.stage else return none
  if before.tenders.row(id)?.stage is some(:ranked(_)) { none } else { scores }
}

spec fn rankings_are_in_order(before: State, after: State) -> Bool {
  every id: Text {
    if new_ranking(before, after, id) is some(scores) {
      ranking.is_in_order(scores) and every score in scores {
        scores[0].price + scores[0].disruption <= score.price + score.disruption
      }
    }
  }
}

spec fn State.is_true_score(self, id: Str, score: Score) -> Bool {
  @bid(id, score.bidder) is some(bid)
    and score.contractor == bid.contractor
    and score.price == bid.price
    and score.sealed_at == bid.sealed_at
    and @disruptions.row((id, score.bidder))?.charge == score.disruption
}

// Each of the tender's bids has one score, with what was sealed and what it was judged to cause.
pub spec fn State.has_scores(self, id: Str, scores: [Score]) -> Bool {
  is_true = every score in scores { @is_true_score(id, score) }
  is_whole = every bidder: Text {
    @bids.row((id, bidder)) is none or any score in scores { score.bidder == bidder }
  }

  is_true and is_whole and every j in 0..scores.size {
    every i in 0..j { scores[i].bidder != scores[j].bidder }
  }
}

spec fn rankings_match_bids(before: State, after: State) -> Bool {
  every id: Text {
    if new_ranking(before, after, id) is some(scores) { after.has_scores(id, scores) }
  }
}

// A bill is worked out from its tender's terms, the winner's plan and what that was judged to
// cause.
spec fn State.is_true_report(self, id: Str, stored: Private<Report>) -> Bool {
  stored.read(private_rows.read_as(stored.owner)) is some(report)
    and @terms.row(id) is some(terms)
    and @bid(id, stored.owner) is some(bid)
    and @disruptions.row((id, stored.owner)) is some(planned)
    and not plans.books_twice(report.closures)
    and report.bill == overruns.bill_for(terms, bid.closures, planned, report.closures)
}

spec fn bills_follow_from_bids(before: State, after: State) -> Bool {
  every id: Text {
    if after.reports.row(id) is some(stored)
        and not identical(before.reports.row(id), after.reports.row(id)) {
      after.is_true_report(id, stored)
    }
  }
}
