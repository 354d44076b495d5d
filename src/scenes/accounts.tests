// Joining, sessions, and the division's approval of contractors.
import server/scenarios { anonymous, as_user }
import ../samples { at_night }
import ./steps {
  bid, contractor, join_as, log_in, publish, restart_as, session_status, sign_up, with_server,
}

with scenarios

test "joining and logging in take a form, as well as JSON" {
  with_server(() => {
    for path in ["/join", "/login"] {
      reply = anonymous().post(path, "name=ann&password=ann+password", :form)
      expect session_status(as_user("ann").with_login(reply)) == 200
    }
  })
}

test "an email address is refused as a name, since it couldn't be approved" {
  with_server(() => {
    reply = join_as(each("bids@rail.example", "Rail@Work"))
    expect reply.status() == 400
    expect reply.text_at("error") == "bad_name" and reply.text_at("field") == "name"
  })
}

test "a firm can join under its own name" {
  with_server(() => {
    name = each("Smith & Sons", "Müller Gleisbau", "100% Rail Co.")
    expect join_as(name).text_at("name") == name
    expect log_in("division").put("/contractors/{name.percent_encode()}", "").status() == 204
  })
}

test "logging out ends just that session, and the health check needs none" {
  with_server(() => {
    (first, second) = (sign_up("ann"), log_in("ann"))
    expect second.post("/logout", "").status() == 204
    expect session_status(second) == 401 and session_status(first) == 200
    expect anonymous().get("/healthz").status() == 200
  })
}

test "the division approves contractors and revokes its approval" {
  with_server(() => {
    (division, ann) = (log_in("division"), sign_up("ann"))
    expect ann.put("/contractors/ann", "").status() == 403
    expect division.put("/contractors/nobody", "").status() == 404
    expect division.put("/contractors/division", "").status() == 409
    expect division.put("/contractors/ann", "").status() == 204
    expect division.get("/contractors").json_at("contractors") == `["ann"]`
    expect division.delete("/contractors/ann").status() == 204
    expect division.get("/contractors").json_at("contractors") == "[]"
  })
}

test "approving and revoking can be repeated, and the contractors are listed by name" {
  with_server(() => {
    division = log_in("division")
    for name in ["cy", "ann", "bo"] { _ = contractor(division, name) }
    expect division.put("/contractors/ann", "").status() == 204
    for _ in 0..2 { expect division.delete("/contractors/bo").status() == 204 }
    expect division.delete("/contractors/nobody").status() == 404
    expect division.get("/contractors").json_at("contractors") == `["ann","cy"]`
  })
}

test "a division's account can't be revoked" {
  with_server(() => {
    restart_as("works")
    refused = log_in("works").delete("/contractors/{each("works", "division")}")
    expect refused.status() == 409 and refused.text_at("error") == "is_division"
  })
}

// Letters, and the marks that mean something in a path or an address.
const name_parts: List<Text> = ["a", "É", " ", ".", "@", "/", "\\", "%", "?", "#", "+", ":"]

type NamePart = Int where 0 <= it < 12
type Spelling = List<NamePart> where it.size <= 5

test "whoever can join can be approved, bid and be revoked" (spelling: Spelling) {
  set_time_limit(2m)
  with_server(() => {
    name = spelling.map(at => name_parts[at]).join("")
    (division, joined) = (log_in("division"), join_as(name))
    if joined.status() == 400 {
      expect joined.text_at("error") == "bad_name"
      return
    }

    (client, tender) = (as_user("firm").with_login(joined), publish(division))
    path = "/contractors/{name.percent_encode()}"
    expect division.put(path, "").status() == 204
    expect bid(client, tender, 900, at_night).status() == 200
    expect division.delete(path).status() == 204
    expect bid(client, tender, 800, at_night).status() == 403
  })
}
