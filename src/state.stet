// The stored data, and the rules that every change to it has to pass.
import error
import server/private_rows { Private }
import server/saved_state { Tx }
import server/store
import ./money { Price }
import ./plans { Closures }
import ./terms { Terms }

// The role of the maintenance division's accounts. Everyone else is a contractor.
pub const division_role = 1

pub type Title = Text where 1 <= it.char_count() <= 200

pub data Tender { title: Title, closes_at: Moment }

pub fn Tender.takes_bids(self, now: Moment) -> Bool { now < @closes_at }

pub data Contractor { name: Text }

pub data Bid { contractor: Text, price: Price, closures: Closures, sealed_at: Moment }

pub type State {
  // Those whom the division has approved, by their account's id.
  pub contractors: store.Table<Text, Contractor> = store.Table(),
  pub tenders: store.Table<Text, Tender> = store.Table(),
  // Terms are large, and a change writes the whole of a row, so they're kept apart from the tender.
  pub terms: store.Table<Text, Terms> = store.Table(),
  // By tender and by the contractor's id.
  pub bids: store.Table<(Text, Text), Private<Bid>> = store.Table(),
}

pub State is store.Tables

pub const database = saved_state.Database<State>.new()

pub fn State.terms_of(self, id: Str) -> Terms { error.found(@terms.get(id)) }

pub fn State.check_open(self, id: Str, now: Moment) {
  if not error.found(@tenders.get(id)).takes_bids(now) {
    fail error.conflict("bidding has ended", code: "closed")
  }
}

pub State is saved_state.Stored {
  keeps_members = true

  fn rules(before: State, after: State, edit tx: Tx) {
    // A new table won't compile until it's listed here.
    State { contractors: _, tenders: _, terms: _, bids: _ } = after

    tx.guard_rule("only the division approves or publishes", is_by_division(before, after, tx))

    frozen = tx.keeps_rule("published terms never change", terms_are_frozen(before, after))
    proved require frozen

    own = tx.keeps_rule("a bid is an approved contractor's own", bids_are_own(before, after, tx))
    proved require own

    in_time = tx.keeps_rule("no bid changes after closing", bids_are_in_time(before, after, tx))
    proved require in_time

    complete = tx.keeps_rule("every bid does the required work", bids_do_the_work(before, after))
    proved require complete
  }
}

fn is_by_division(before: State, after: State, tx: Tx) -> Bool {
  if tx.role >= division_role { return true }
  after.contractors.all_changes(before.contractors, (_, _, _) => false)
    and after.tenders.all_changes(before.tenders, (_, was, _) => was is not none)
}

fn terms_are_frozen(before: State, after: State) -> Bool {
  after.terms.all_old_rows(before.terms, _ => false)
}

fn bids_are_own(before: State, after: State, tx: Tx) -> Bool {
  after.bids.all_changes(before.bids, ((_, bidder), _, bid) => {
    bidder == tx.user_id
      and (bid is none or (bid?.owner == bidder and after.contractors.has(bidder)))
  })
}

fn bids_are_in_time(before: State, after: State, tx: Tx) -> Bool {
  after.bids.all_changes(before.bids, ((id, _), _, _) => {
    before.tenders.get(id) is some(tender) and tx.now < tender.closes_at
  })
}

fn bids_do_the_work(before: State, after: State) -> Bool {
  after.bids.all_changes(before.bids, ((id, _), _, stored) => {
    sealed = stored else return true
    sealed.read(private_rows.read_as(sealed.owner)) is some(bid)
      and after.terms.get(id) is some(published)
      and plans.omitted_job(published, bid.closures) is none
  })
}
