// Who may look inside a bid or a bill. Handlers can only do so through these functions.
import server/http { SignedIn }
import server/private_rows
import ./state { Bid, division_role, Report, State }

pub fn own_bid(state: State, caller: SignedIn<Text>, tender_id: Str) -> Bid? {
  claim if result is not none { state.bids.row((tender_id, caller.id))?.owner == caller.id }

  stored = try state.bids.get((tender_id, caller.id))
  stored.read(private_rows.read_as(caller.id))
}

// Once a tender has closed, its bids are public, so that anyone can check the ranking.
pub fn opened_bid(state: State, tender_id: Str, bidder: Str) -> Bid? {
  claim if result is not none {
    state.tenders.row(tender_id) is some(tender) and tender.stage is :judging(_) | :ranked(_)
  }

  if (try state.tenders.get(tender_id)).stage is not :judging(_) | :ranked(_) { return none }
  stored = try state.bids.get((tender_id, bidder))
  stored.read(private_rows.read_as(bidder))
}

// A bill is between the division and the winner.
pub fn report(state: State, caller: SignedIn<Text>, tender_id: Str) -> Report? {
  claim if result is not none {
    caller.role >= division_role or state.reports.row(tender_id)?.owner == caller.id
  }

  stored = try state.reports.get(tender_id)
  reader = if caller.role >= division_role { stored.owner } else { caller.id }
  stored.read(private_rows.read_as(reader))
}
