// The routes by which a contractor seals, reads and withdraws its own bid.
import error
import json { Json }
import server/http { Request, Response, SignedIn }
import server/private_rows { Private }
import server/verbs { Verbs }
import ./access
import ./limits { max_closures_bytes }
import ./lookups
import ./money { Money, Price }
import ./plans { Closures }
import ./state { Bid, database, State }

pub fn add_routes(edit router: http.Router<Text>) {
  router.with(
    http.Options { max_body: max_closures_bytes },
    group => group.write("PUT /tenders/:id/bid", seal),
  )
  router.read("GET /tenders/:id/bid", show)
  router.write("DELETE /tenders/:id/bid", withdraw)
}

data NewBid is Json { price: Price, closures: Closures }
pub data BidView is Json { price: Money, closures: Closures, sealed_at: Moment }

fn view(bid: Bid) -> BidView {
  BidView { price: bid.price, closures: bid.closures, sealed_at: bid.sealed_at }
}

// A second bid replaces the first.
fn seal(caller: SignedIn<Text>, request: Request, id: Str, new: NewBid) -> Response {
  database.write(request, caller, (state, tx) => {
    contractor = state.contractors.get(tx.user_id)
      else fail error.forbidden("only an approved contractor may bid", code: "not_approved")
    lookups.check_open(state, id, tx.now)
    plans.check_plan(lookups.terms_of(state, id), new.closures)

    bid = Bid {
      contractor: contractor.name,
      price: new.price,
      closures: new.closures,
      sealed_at: tx.now,
    }

    state.bids.put((id, tx.user_id), Private(tx.user_id, bid))
    http.json_of(200, view(bid))
  })
}

fn show(caller: SignedIn<Text>, request: Request, id: Str) -> BidView {
  database.read(request, state => bid_reply(state, caller, id))
}

pub fn bid_reply(state: State, caller: SignedIn<Text>, id: Str) -> BidView {
  view(error.found(access.own_bid(state, caller, id)))
}

fn withdraw(caller: SignedIn<Text>, request: Request, id: Str) -> Response {
  database.write(request, caller, (state, tx) => {
    lookups.check_open(state, id, tx.now)
    if not state.bids.has((id, tx.user_id)) { fail error.not_found() }
    state.bids.remove((id, tx.user_id))
    http.empty(204)
  })
}
