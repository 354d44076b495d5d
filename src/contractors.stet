// The division's list of the contractors who may bid.
import error
import json { Json }
import server/http { Request, Response, Staff }
import server/members { Member }
import server/saved_state { Tx }
import server/verbs { Verbs }
import ./state { Contractor, database, division_role, State }

pub fn add_routes(edit router: http.Router<Text>) {
  router.read("GET /contractors", list)
  router.write("PUT /contractors/:name", approve)
  router.write("DELETE /contractors/:name", revoke)
}

pub data Approved is Json { contractors: List<Text> }

fn list(_: Staff<Text>, request: Request) -> Approved {
  database.read(request, state => list_reply(state))
}

pub fn list_reply(state: State) -> Approved {
  Approved { contractors: state.contractors.all().values().map(it => it.name).sorted() }
}

fn approve(division: Staff<Text>, request: Request, name: Str) -> Response {
  database.write(request, division, (state, tx) => {
    member = contractor_named(tx, name)
    state.contractors.put(member.id, Contractor { name: member.name })
    http.empty(204)
  })
}

fn revoke(division: Staff<Text>, request: Request, name: Str) -> Response {
  database.write(request, division, (state, tx) => {
    state.contractors.remove(contractor_named(tx, name).id)
    http.empty(204)
  })
}

fn contractor_named(tx: Tx, name: Str) -> Member {
  member = error.found(tx.members.by_name(name))
  if member.role >= division_role {
    fail error.conflict("the division can't bid for its own work", code: "is_division")
  }

  member
}
