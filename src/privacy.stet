// Proves that no reply to a read depends on a bid or a bill that its caller may not see. Nothing
// calls this code. It trusts each handler to send just what its `…_reply` function returns.
import error
import server/http { SignedIn }
import server/private_rows { Private }
import ./bids { BidView }
import ./bills { BillView }
import ./contractors { Approved }
import ./lookups
import ./results { JudgedBid, Rank, RankingView }
import ./state { Bid, division_role, Report, State }
import ./tenders { TenderList, TenderView, Wanted }
import ./terms { Terms }
import ./trials { Trial, TrialResult }

// Every route that reads the stored data and saves nothing. Add a case for each new one.
pub type Read =
  | contractors
  | tenders(Wanted)
  | tender(id: Text)
  | terms(id: Text)
  | trial(id: Text, trial: Trial)
  | bid(id: Text)
  | ranking(id: Text)
  | judged_bid(id: Text, rank: Rank)
  | bill(id: Text)

type Reply =
  | contractors(Approved)
  | tenders(TenderList)
  | tender(TenderView)
  | terms(Terms)
  | trial(TrialResult)
  | bid(BidView)
  | ranking(RankingView)
  | judged_bid(JudgedBid)
  | bill(BillView)
  | refused(error.Error)

fn reply_to(state: State, caller: SignedIn<Text>, asked: Read) -> Reply {
  {
    match asked {
      :contractors => Reply.contractors(contractors.list_reply(state))
      :tenders(wanted) => :tenders(tenders.list_reply(state, wanted))
      :tender(id) => :tender(tenders.tender_reply(state, id))
      :terms(id) => :terms(lookups.terms_of(state, id))
      :trial(id, trial) => :trial(trials.trial_reply(state, id, trial))
      :bid(id) => :bid(bids.bid_reply(state, caller, id))
      :ranking(id) => :ranking(results.ranking_reply(state, id))
      :judged_bid(id, rank) => :judged_bid(results.judged_bid_reply(state, id, rank))
      :bill(id) => :bill(bills.bill_reply(state, caller, id))
    }
  } catch refusal {
    :refused(refusal)
  }
}

// Until a tender closes, and for good if it's canceled, nobody else can tell whether a contractor
// has sealed, replaced or withdrawn a bid on it.
pub fn sealed_bid_changes_no_reply(
  edit state: State,
  caller: SignedIn<Text>,
  asked: Read,
  id: Text,
  bidder: Text,
  other_bid: Bid?,
) -> ProofOnly<Bool> fails nothing {
  claim result

  is_sealed = state.tenders.get(id)?.stage is some(:bidding | :canceled)
  if caller.id == bidder or not is_sealed { return proof_only(true) }

  before = reply_to(state, caller, asked)
  match other_bid {
    some(bid) => state.bids.put((id, bidder), Private(bidder, bid))
    none => state.bids.remove((id, bidder))
  }

  after = reply_to(state, caller, asked)
  proof_only(identical(before, after))
}

// Only the division and the winner can tell that there's a bill, or what it says.
pub fn bill_changes_no_reply(
  edit state: State,
  caller: SignedIn<Text>,
  asked: Read,
  id: Text,
  winner: Text,
  other_report: Report,
) -> ProofOnly<Bool> fails nothing {
  claim result

  was_own = state.reports.get(id)?.owner == caller.id
  if caller.role >= division_role or caller.id == winner or was_own { return proof_only(true) }

  before = reply_to(state, caller, asked)
  state.reports.put(id, Private(winner, other_report))
  after = reply_to(state, caller, asked)
  proof_only(identical(before, after))
}
