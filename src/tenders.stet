// The routes that publish tenders.
import error
import json { Json }
import server/http { Created, Reply, Request, Response, Staff }
import server/verbs { Verbs }
import ./state { database, Tender, Title }

pub fn add_routes(edit router: http.Router<Text>) { router.write("POST /tenders", publish) }

data NewTender is Json { title: Title, closes_at: Moment }
data TenderView is Json { id: Text, title: Text, closes_at: Moment }

fn view(id: Str, tender: Tender) -> TenderView {
  TenderView { id, title: tender.title, closes_at: tender.closes_at }
}

fn publish(division: Staff<Text>, request: Request, new: NewTender) -> Response {
  database.write(request, division, (state, tx) => {
    if new.closes_at <= tx.now {
      fail error.new(422, "closes_at has passed", code: "too_late")
    }

    id = tx.new_id()
    tender = Tender { title: new.title, closes_at: new.closes_at }
    state.tenders.insert(id, tender)
    Created(view(id, tender)).respond()
  })
}
