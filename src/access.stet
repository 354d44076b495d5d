// Who may look inside a bid. Handlers can only do so through these functions.
import server/http { SignedIn }
import server/private_rows
import ./state { Bid, State }

pub fn own_bid(state: State, caller: SignedIn<Text>, tender_id: Str) -> Bid? {
  claim if result is not none { state.bids.row((tender_id, caller.id))?.owner == caller.id }

  stored = try state.bids.get((tender_id, caller.id))
  stored.read(private_rows.read_as(caller.id))
}
