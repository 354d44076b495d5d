// The routes that publish, show and cancel tenders.
import error
import json { Json }
import server/http { Created, Reply, Request, Response, SignedIn, Staff }
import server/saved_state
import server/verbs { Verbs }
import ./limits { cpu_to_run_trains, max_tender_bytes }
import ./lookups
import ./state { database, State, Tender, Title }
import ./terms { flaw, Terms }

pub fn add_routes(edit router: http.Router<Text>) {
  router.with(http.Options { max_body: max_tender_bytes, cpu: cpu_to_run_trains }, group => {
    // allow(mass-assignment): the division sets every field of its terms.
    group.write("POST /tenders", publish)
  })

  router.read("GET /tenders", list)
  router.read("GET /tenders/:id", show)
  router.read("GET /tenders/:id/terms", show_terms)
  router.write("POST /tenders/:id/cancel", cancel)
}

pub data TenderView is Json { id: Text, title: Text, closes_at: Moment, stage: Text }

fn view(id: Str, tender: Tender) -> TenderView {
  stage = match tender.stage {
    :bidding => "bidding"
    :judging(_) => "judging"
    :ranked(_) => "ranked"
    :canceled => "canceled"
  }

  TenderView { id, title: tender.title, closes_at: tender.closes_at, stage }
}

data NewTender is Json { title: Title, closes_at: Moment, terms: Terms }

fn publish(division: Staff<Text>, request: Request, new: NewTender) -> Response {
  // The check comes before the change, so that no other writer waits for it.
  claim before saved_state.Database.write(_, _, _, _) { new.terms.may_be_published() }

  request.compute(() => new.terms.check())
  if new.closes_at > new.terms.starts_at + 1m * new.terms.window.from {
    fail flaw("closes_at", "must not be after the window opens")
  }

  database.write(request, division, (state, tx) => {
    if new.closes_at <= tx.now { fail flaw("closes_at", "has passed") }
    id = tx.new_id()
    tender = Tender { title: new.title, closes_at: new.closes_at }
    state.tenders.insert(id, tender)
    state.terms.insert(id, new.terms)
    Created(view(id, tender)).respond()
  })
}

pub type PageSize = Int where 1 <= it <= 200
pub data Wanted is http.Query { from: Text = "", limit: PageSize = 50 }

pub data TenderList { tenders: List<TenderView>, next: Text? }
pub TenderList is Json { writes_null = true }

fn list(_: SignedIn<Text>, request: Request, wanted: Wanted) -> TenderList {
  database.read(request, state => list_reply(state, wanted))
}

pub fn list_reply(state: State, wanted: Wanted) -> TenderList {
  newest_first = state.tenders.all().reversed()
  page = newest_first.page(wanted.from, wanted.limit, (id, tender) => view(id, tender))
  TenderList { tenders: page.items, next: page.next }
}

fn show(_: SignedIn<Text>, request: Request, id: Str) -> TenderView {
  database.read(request, state => tender_reply(state, id))
}

pub fn tender_reply(state: State, id: Str) -> TenderView {
  view(id, error.found(state.tenders.get(id)))
}

fn show_terms(_: SignedIn<Text>, request: Request, id: Str) -> Terms {
  database.read(request, state => lookups.terms_of(state, id))
}

// Terms can't be corrected, so this is the way out of a mistake. The bids stay sealed for good.
fn cancel(division: Staff<Text>, request: Request, id: Str) -> Response {
  database.write(request, division, (state, tx) => {
    lookups.check_open(state, id, tx.now)
    _ = state.tenders.update(id, tender => { tender.stage = :canceled })
    http.empty(204)
  })
}
