// The rules that every change to the stored data has to pass. `State.rules` lists them all, and
// holds each in one of three ways:
// - A `keeps_rule` is checked at every change, and is also proved for every route and job.
// - A `guard_rule` is only checked at every change.
// - A `proved require` of a `spec fn` is proved for every route and job, and never runs.
part of state

import server/saved_state { Tx }
import ./running

pub State is saved_state.Stored {
  keeps_members = true

  fn rules(before: State, after: State, edit tx: Tx) {
    // A new table won't compile until it's listed here.
    State { contractors: _, tenders: _, terms: _, bids: _, disruptions: _, reports: _ } = after

    tx.guard_rule(
      "only the division approves, publishes, cancels or bills",
      is_by_division(before, after, tx),
    )

    frozen = tx.keeps_rule("published terms never change", terms_are_frozen(before, after))
    proved require frozen

    own = tx.keeps_rule("a bid is an approved contractor's own", bids_are_own(before, after, tx))
    proved require own

    in_time = tx.keeps_rule("no bid changes after closing", bids_are_in_time(before, after, tx))
    proved require in_time

    stamped = tx.keeps_rule("a bid has its true name and time", bids_are_stamped(before, after, tx))
    proved require stamped

    fair = tx.keeps_rule("every bid has a fair plan for the work", plans_are_fair(before, after))
    proved require fair

    in_order =
      tx.keeps_rule("a tender closes once, on time", stages_are_in_order(before, after, tx))
    proved require in_order

    final = tx.keeps_rule(
      "a bid is judged once, unless its tender's judging starts over",
      judgments_stand(before, after),
    )
    proved require final

    // `rankings_are_in_order` and `rankings_match_bids` prove this, and the tie-breaks too. It's
    // checked as well because a ranking picks the winner and can never be mended, and those proofs
    // take the store's word for which bids there are, and aren't tried by `stet build`.
    tx.guard_rule("a ranking has every bid as judged, in order", rankings_are_true(before, after))

    to_winner = tx.keeps_rule("only the winner is billed", bills_go_to_winners(before, after))
    proved require to_winner

    if not tx.skips_proof {
      proved require tenders_have_terms(before, after)
      proved require judged_by_own_terms(before, after)
      proved require rankings_are_in_order(before, after)
      proved require rankings_match_bids(before, after)
      proved require bills_follow_from_bids(before, after)
    }
  }
}

fn is_by_division(before: State, after: State, tx: Tx) -> Bool {
  if tx.role >= division_role { return true }
  after.contractors.all_changes(before.contractors, (_, _, _) => false)
    and after.terms.all_changes(before.terms, (_, _, _) => false)
    and after.reports.all_changes(before.reports, (_, _, _) => false)
    and after.tenders.all_changes(
      before.tenders,
      (_, was, tender) => was is not none and tender?.stage is not some(:canceled),
    )
}

fn terms_are_frozen(before: State, after: State) -> Bool {
  after.terms.all_old_rows(before.terms, _ => false)
}

fn bids_are_own(before: State, after: State, tx: Tx) -> Bool {
  after.bids.all_changes(before.bids, ((_, bidder), _, bid) => {
    bidder == tx.user_id
      and (bid is none or (bid?.owner == bidder and after.contractors.has(bidder)))
  })
}

fn bids_are_in_time(before: State, after: State, tx: Tx) -> Bool {
  after.bids.all_changes(before.bids, ((id, _), _, _) => {
    before.tenders.get(id) is some(tender)
      and tender.stage is :bidding
      and tx.now < tender.closes_at
  })
}

// A rule may look inside anyone's bid, since no reply shows what it saw.
fn unsealed(sealed: Private<Bid>) -> read Bid? { sealed.read(private_rows.read_as(sealed.owner)) }

fn bids_are_stamped(before: State, after: State, tx: Tx) -> Bool {
  after.bids.all_changes(before.bids, ((_, bidder), _, stored) => {
    sealed = stored else return true
    unsealed(sealed) is some(bid)
      and bid.sealed_at == tx.now
      and after.contractors.get(bidder)?.name == bid.contractor
  })
}

fn plans_are_fair(before: State, after: State) -> Bool {
  after.bids.all_changes(before.bids, ((id, _), _, stored) => {
    sealed = stored else return true
    unsealed(sealed) is some(bid)
      and after.terms.get(id) is some(published)
      and plans.is_acceptable(published, bid.closures)
  })
}

fn stages_are_in_order(before: State, after: State, tx: Tx) -> Bool {
  after.tenders.all_changes(before.tenders, (_, old_row, new_row) => {
    tender = new_row else return false
    was = old_row else return tender.stage is :bidding
    was.closes_at == tender.closes_at and match (was.stage, tender.stage) {
      (:bidding, :judging(_)) => tx.now >= was.closes_at
      (:bidding, :canceled) => tx.now < was.closes_at
      (:judging(_), :judging(_) | :ranked(_)) => true
      (old_stage, new_stage) => old_stage == new_stage
    }
  })
}

fn judgments_stand(before: State, after: State) -> Bool {
  after.disruptions.all_changes(before.disruptions, ((id, _), was, judged) => {
    was is none or (judged is none and after.tenders.get(id)?.stage is some(:judging(0)))
  })
}

fn rankings_are_true(before: State, after: State) -> Bool {
  after.tenders.all_changes(before.tenders, (id, _, tender) => {
    some(:ranked(scores)) = tender?.stage else return true
    scores.map(score => (id, score.bidder)).sorted() == after.bids.all().under(id).keys()
      and scores.map(score => score.price + score.disruption).is_sorted()
      and scores.all(score => {
        sealed = after.bids.get((id, score.bidder)) else return false
        unsealed(sealed) is some(bid)
          and (bid.contractor, bid.price, bid.sealed_at)
            == (score.contractor, score.price, score.sealed_at)
          and after.disruptions.read((id, score.bidder), it => it.charge) == score.disruption
      })
  })
}

fn bills_go_to_winners(before: State, after: State) -> Bool {
  after.reports.all_changes(before.reports, (id, _, report) => {
    report is some(stored)
      and after.tenders.get(id)?.stage is some(:ranked(scores))
      and scores.first()?.bidder == stored.owner
  })
}

// The rest are the rules that are only proved.

spec fn State.bid(self, id: Str, bidder: Str) -> Bid? {
  stored = try @bids.row((id, bidder))
  stored.read(private_rows.read_as(stored.owner))
}

// A tender is published together with its terms, and closes no later than their window opens.
spec fn tenders_have_terms(before: State, after: State) -> Bool {
  every id: Text {
    if before.tenders.row(id) is none and after.tenders.row(id) is some(tender) {
      after.terms.row(id) is some(terms)
        and tender.closes_at <= terms.starts_at + 1m * terms.window.from
    }
  }
}

// A plan is only judged after closing, and only against the terms of the tender that it was bid on.
spec fn judged_by_own_terms(before: State, after: State) -> Bool {
  every id: Text {
    every bidder: Text {
      if before.disruptions.row((id, bidder)) is none
          and after.disruptions.row((id, bidder)) is some(judged) {
        before.tenders.row(id)?.stage is some(:judging(_))
          and after.bid(id, bidder) is some(bid)
          and after.terms.row(id) is some(terms)
          and judged == Disruption.of(terms, running.run_trains(terms, bid.closures).outcomes)
      }
    }
  }
}

// The ranking that a change gave this tender, if it gave it one.
spec fn new_ranking(before: State, after: State, id: Text) -> List<Score>? {
  some(:ranked(scores)) = after.tenders.row(id)?.stage else return none
  if before.tenders.row(id)?.stage is some(:ranked(_)) { none } else { scores }
}

spec fn rankings_are_in_order(before: State, after: State) -> Bool {
  every id: Text {
    if new_ranking(before, after, id) is some(scores) {
      ranking.is_in_order(scores) and every score in scores {
        scores[0].price + scores[0].disruption <= score.price + score.disruption
      }
    }
  }
}

spec fn State.is_true_score(self, id: Str, score: Score) -> Bool {
  @bid(id, score.bidder) is some(bid)
    and score.contractor == bid.contractor
    and score.price == bid.price
    and score.sealed_at == bid.sealed_at
    and @disruptions.row((id, score.bidder))?.charge == score.disruption
}

// Each of the tender's bids has one score, with what was sealed and what it was judged to cause.
pub spec fn State.has_scores(self, id: Str, scores: [Score]) -> Bool {
  is_true = every score in scores { @is_true_score(id, score) }
  is_whole = every bidder: Text {
    @bids.row((id, bidder)) is none or any score in scores { score.bidder == bidder }
  }

  is_true and is_whole and every j in 0..scores.size {
    every i in 0..j { scores[i].bidder != scores[j].bidder }
  }
}

spec fn rankings_match_bids(before: State, after: State) -> Bool {
  every id: Text {
    if new_ranking(before, after, id) is some(scores) { after.has_scores(id, scores) }
  }
}

// A bill is worked out from its tender's terms, the winner's plan and what that was judged to
// cause.
spec fn State.is_true_report(self, id: Str, stored: Private<Report>) -> Bool {
  stored.read(private_rows.read_as(stored.owner)) is some(report)
    and @terms.row(id) is some(terms)
    and @bid(id, stored.owner) is some(bid)
    and @disruptions.row((id, stored.owner)) is some(planned)
    and not plans.books_twice(report.closures)
    and report.bill == overruns.bill_for(terms, bid.closures, planned, report.closures)
}

spec fn bills_follow_from_bids(before: State, after: State) -> Bool {
  every id: Text {
    if after.reports.row(id) is some(stored)
        and not identical(before.reports.row(id), after.reports.row(id)) {
      after.is_true_report(id, stored)
    }
  }
}
