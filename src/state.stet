// The stored data, and the rules that every change to it has to pass.
part proved_rules

import server/private_rows { Private }
import server/saved_state { Tx }
import server/store
import ./disruption { Disruption }
import ./money { Price }
import ./overruns { Bill }
import ./plans { AnyClosures, Closures }
import ./ranking { Score }
import ./terms { Terms }

// The role of the maintenance division's accounts. Everyone else is a contractor.
pub const division_role = 1

pub type Title = Text where 1 <= it.char_count() <= 200

// `judging` counts the bids that have been judged so far, and `ranked` has the winner first.
pub type Stage = bidding | judging(Size) | ranked(List<Score>) | canceled

pub data Tender { title: Title, closes_at: Moment, stage: Stage = :bidding }

// The time ends bidding even if the closing job is late, and the stage even if the clock goes back.
pub fn Tender.takes_bids(self, now: Moment) -> Bool { @stage is :bidding and now < @closes_at }

pub data TenderIndexes { closing: store.Due }

pub TenderIndexes is store.Indexes<Text, Tender> {
  fn add_keys(edit self, _id: Text, tender: Tender) {
    // A job's step has to change the time at which it's due.
    match tender.stage {
      :bidding => @closing.add(tender.closes_at)
      :judging(judged) => @closing.add(tender.closes_at + 1ms * (judged + 1))
      :ranked(_) | :canceled => {}
    }
  }
}

pub data Contractor { name: Text }

pub data Bid { contractor: Text, price: Price, closures: Closures, sealed_at: Moment }

// The closures that the division says the winner really made, and what it owes for them.
pub data Report { closures: AnyClosures, reported_at: Moment, bill: Bill }

pub type State {
  // Those whom the division has approved, by their account's id.
  pub contractors: store.Table<Text, Contractor> = store.Table(),
  pub tenders: store.Table<Text, Tender, store.InMemory, TenderIndexes> = store.Table(),
  // Terms are large, and a change writes the whole of a row, so they're kept apart from the tender.
  pub terms: store.Table<Text, Terms> = store.Table(),
  // By tender and by the contractor's id.
  pub bids: store.Table<(Text, Text), Private<Bid>> = store.Table(),
  // What each bid's plan was found to cause, under the bid's key.
  pub disruptions: store.Table<(Text, Text), Disruption> = store.Table(),
  // By tender. The owner of each is the contractor who is billed.
  pub reports: store.Table<Text, Private<Report>> = store.Table(),
}

pub State is store.Tables

pub const database = saved_state.Database<State>.new()

pub State is saved_state.Stored {
  keeps_members = true

  fn rules(before: State, after: State, edit tx: Tx) {
    // A new table won't compile until it's listed here.
    State { contractors: _, tenders: _, terms: _, bids: _, disruptions: _, reports: _ } = after

    tx.guard_rule(
      "only the division approves, publishes, cancels or bills",
      is_by_division(before, after, tx),
    )

    frozen = tx.keeps_rule("published terms never change", terms_are_frozen(before, after))
    proved require frozen

    own = tx.keeps_rule("a bid is an approved contractor's own", bids_are_own(before, after, tx))
    proved require own

    in_time = tx.keeps_rule("no bid changes after closing", bids_are_in_time(before, after, tx))
    proved require in_time

    stamped = tx.keeps_rule("a bid has its true name and time", bids_are_stamped(before, after, tx))
    proved require stamped

    fair = tx.keeps_rule("every bid has a fair plan for the work", plans_are_fair(before, after))
    proved require fair

    in_order =
      tx.keeps_rule("a tender closes once, on time", stages_are_in_order(before, after, tx))
    proved require in_order

    final = tx.keeps_rule(
      "a bid is judged once, unless its tender's judging starts over",
      judgments_stand(before, after),
    )
    proved require final

    tx.guard_rule("a ranking has every bid as judged, in order", rankings_are_true(before, after))

    to_winner = tx.keeps_rule("only the winner is billed", bills_go_to_winners(before, after))
    proved require to_winner

    // These are proved for every route and job, and never run.
    if not tx.skips_proof {
      proved require tenders_have_terms(before, after)
      proved require judged_by_own_terms(before, after)
      proved require rankings_are_in_order(before, after)
      proved require rankings_match_bids(before, after)
      proved require bills_follow_from_bids(before, after)
    }
  }
}

fn is_by_division(before: State, after: State, tx: Tx) -> Bool {
  if tx.role >= division_role { return true }
  after.contractors.all_changes(before.contractors, (_, _, _) => false)
    and after.terms.all_changes(before.terms, (_, _, _) => false)
    and after.reports.all_changes(before.reports, (_, _, _) => false)
    and after.tenders.all_changes(
      before.tenders,
      (_, was, tender) => was is not none and tender?.stage is not some(:canceled),
    )
}

fn terms_are_frozen(before: State, after: State) -> Bool {
  after.terms.all_old_rows(before.terms, _ => false)
}

fn bids_are_own(before: State, after: State, tx: Tx) -> Bool {
  after.bids.all_changes(before.bids, ((_, bidder), _, bid) => {
    bidder == tx.user_id
      and (bid is none or (bid?.owner == bidder and after.contractors.has(bidder)))
  })
}

fn bids_are_in_time(before: State, after: State, tx: Tx) -> Bool {
  after.bids.all_changes(before.bids, ((id, _), _, _) => {
    before.tenders.get(id) is some(tender)
      and tender.stage is :bidding
      and tx.now < tender.closes_at
  })
}

fn bids_are_stamped(before: State, after: State, tx: Tx) -> Bool {
  after.bids.all_changes(before.bids, ((_, bidder), _, stored) => {
    sealed = stored else return true
    sealed.read(private_rows.read_as(sealed.owner)) is some(bid)
      and bid.sealed_at == tx.now
      and after.contractors.get(bidder)?.name == bid.contractor
  })
}

fn plans_are_fair(before: State, after: State) -> Bool {
  after.bids.all_changes(before.bids, ((id, _), _, stored) => {
    sealed = stored else return true
    sealed.read(private_rows.read_as(sealed.owner)) is some(bid)
      and after.terms.get(id) is some(published)
      and plans.is_acceptable(published, bid.closures)
  })
}

fn stages_are_in_order(before: State, after: State, tx: Tx) -> Bool {
  after.tenders.all_changes(before.tenders, (_, old_row, new_row) => {
    tender = new_row else return false
    was = old_row else return tender.stage is :bidding
    was.closes_at == tender.closes_at and match (was.stage, tender.stage) {
      (:bidding, :judging(_)) => tx.now >= was.closes_at
      (:bidding, :canceled) => tx.now < was.closes_at
      (:judging(_), :judging(_) | :ranked(_)) => true
      (old_stage, new_stage) => old_stage == new_stage
    }
  })
}

fn judgments_stand(before: State, after: State) -> Bool {
  after.disruptions.all_changes(before.disruptions, ((id, _), was, judged) => {
    was is none or (judged is none and after.tenders.get(id)?.stage is some(:judging(0)))
  })
}

fn rankings_are_true(before: State, after: State) -> Bool {
  after.tenders.all_changes(before.tenders, (id, _, tender) => {
    some(:ranked(scores)) = tender?.stage else return true
    scores.map(score => (id, score.bidder)).sorted() == after.bids.all().under(id).keys()
      and scores.map(score => score.price + score.disruption).is_sorted()
      and scores.all(score => {
        sealed = after.bids.get((id, score.bidder)) else return false
        sealed.read(private_rows.read_as(sealed.owner)) is some(bid)
          and (bid.contractor, bid.price, bid.sealed_at)
            == (score.contractor, score.price, score.sealed_at)
          and after.disruptions.read((id, score.bidder), it => it.charge) == score.disruption
      })
  })
}

fn bills_go_to_winners(before: State, after: State) -> Bool {
  after.reports.all_changes(before.reports, (id, _, report) => {
    report is some(stored)
      and after.tenders.get(id)?.stage is some(:ranked(scores))
      and scores.first()?.bidder == stored.owner
  })
}
