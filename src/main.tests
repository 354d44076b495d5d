// These tests run the real server on a simulated network, disk and clock, which starts at 09:00 on
// 2027-03-01.
import json
import server/scenarios { TestClient, anonymous, as_user, kill, start }
import ./samples

with scenarios

fn with_server(scene: fn()) {
  settings = ["DIVISION_NAME=division", "DIVISION_PASSWORD=division password"]
  scenarios.run(main, settings: settings, scene)
}

fn sign_up(name: Str) -> TestClient {
  as_user(name).with_login(anonymous().post("/join", "name={name}&password={name}+password", :form))
}

fn log_in(name: Str) -> TestClient {
  as_user(name)
    .with_login(anonymous().post("/login", "name={name}&password={name}+password", :form))
}

fn tender_json(closes_at: Str = "2027-03-01T10:00:00Z") -> Text {
  `{"title":"New rails","closes_at":"` + closes_at + `","terms":` + samples.terms_json + "}"
}

// Returns the path of a new tender, which closes at 10:00.
fn publish(division: TestClient) -> Text {
  "/tenders/{division.post("/tenders", tender_json()).text_at("id")}"
}

test "only the division publishes a tender" {
  with_server(() => {
    expect anonymous().post("/tenders", tender_json()).status() == 401
    expect sign_up("ann").post("/tenders", tender_json()).status() == 403
    expect log_in("division").post("/tenders", tender_json()).status() == 201
  })
}

test "a flawed tender is refused, and the reply says where" {
  with_server(() => {
    division = log_in("division")
    for (body, status, field) in [
      (tender_json("2027-03-01T08:00:00Z"), 422, "closes_at"),
      (tender_json("2035-06-04T00:00:01Z"), 422, "closes_at"),
      (tender_json().replace("L2", "X1"), 422, "terms.timetable[1].name"),
      (tender_json().replace(`, "AB2"`, ""), 422, "terms.timetable[1]"),
      (tender_json().replace("490", "480"), 400, "terms.timetable[0].legs[0]"),
      (tender_json().replace("20.50", "-1"), 400, "terms.charges.local.per_minute"),
    ] {
      reply = division.post("/tenders", body)
      expect reply.status() == status and reply.text_at("field") == field
    }

    expect division.get("/tenders").int_at("tenders.size") == 0
  })
}

test "contractors can read what was published, newest first, even after a crash" {
  with_server(() => {
    (division, ann) = (log_in("division"), sign_up("ann"))
    (older, newer) = (publish(division), publish(division))
    kill()
    start([])

    expect ann.get(older).text_at("title") == "New rails"
    expect ann.get("{older}/terms").body == json.encode(samples.terms())
    expect ann.get("/tenders/unknown").status() == 404

    first_page = ann.get("/tenders?limit=1")
    expect newer.ends_with(first_page.text_at("tenders.0.id"))
    second_page = ann.get("/tenders?from={first_page.text_at("next")}")
    expect older.ends_with(second_page.text_at("tenders.0.id"))
  })
}

test "the division approves contractors and revokes its approval" {
  with_server(() => {
    (division, ann) = (log_in("division"), sign_up("ann"))
    expect ann.put("/contractors/ann", "").status() == 403
    expect division.put("/contractors/nobody", "").status() == 404
    expect division.put("/contractors/division", "").status() == 409
    expect division.put("/contractors/ann", "").status() == 204
    expect division.get("/contractors").json_at("contractors") == `["ann"]`
    expect division.delete("/contractors/ann").status() == 204
    expect division.get("/contractors").json_at("contractors") == "[]"
  })
}
