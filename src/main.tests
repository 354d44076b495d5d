// These tests run the real server on a simulated network, disk and clock, which starts at 09:00 on
// 2027-03-01.
import json
import server/scenarios {
  Reply, TestClient, anonymous, as_user, becomes_true, kill, move_clock, start, wait,
}
import server/two_worlds
import ./money { Money }
import ./plans { Closure }
import ./samples { closed }

with scenarios

fn with_server(scene: fn()) {
  settings = ["DIVISION_NAME=division", "DIVISION_PASSWORD=division password"]
  scenarios.run(main, settings: settings, scene)
}

fn sign_up(name: Str) -> TestClient {
  as_user(name).with_login(anonymous().post("/join", "name={name}&password={name}+password", :form))
}

fn log_in(name: Str) -> TestClient {
  as_user(name)
    .with_login(anonymous().post("/login", "name={name}&password={name}+password", :form))
}

fn tender_json(closes_at: Str = "2027-03-01T10:00:00Z") -> Text {
  `{"title":"New rails","closes_at":"` + closes_at + `","terms":` + samples.terms_json + "}"
}

// Returns the path of a new tender, which closes at 10:00.
fn publish(division: TestClient) -> Text {
  "/tenders/{division.post("/tenders", tender_json()).text_at("id")}"
}

test "only the division publishes a tender" {
  with_server(() => {
    expect anonymous().post("/tenders", tender_json()).status() == 401
    expect sign_up("ann").post("/tenders", tender_json()).status() == 403
    expect log_in("division").post("/tenders", tender_json()).status() == 201
  })
}

test "a flawed tender is refused, and the reply says where" {
  with_server(() => {
    division = log_in("division")
    for (body, status, field) in [
      (tender_json("2027-03-01T08:00:00Z"), 422, "closes_at"),
      (tender_json("2035-06-04T00:00:01Z"), 422, "closes_at"),
      (tender_json().replace("L2", "X1"), 422, "terms.timetable[1].name"),
      (tender_json().replace(`, "AB2"`, ""), 422, "terms.timetable[1]"),
      (tender_json().replace("490", "480"), 400, "terms.timetable[0].legs[0]"),
      (tender_json().replace("20.50", "-1"), 400, "terms.charges.local.per_minute"),
    ] {
      reply = division.post("/tenders", body)
      expect reply.status() == status and reply.text_at("field") == field
    }

    expect division.get("/tenders").int_at("tenders.size") == 0
  })
}

test "contractors can read what was published, newest first, even after a crash" {
  with_server(() => {
    (division, ann) = (log_in("division"), sign_up("ann"))
    (older, newer) = (publish(division), publish(division))
    kill()
    start([])

    expect ann.get(older).text_at("title") == "New rails"
    expect ann.get("{older}/terms").body == json.encode(samples.terms())
    expect ann.get("/tenders/unknown").status() == 404

    first_page = ann.get("/tenders?limit=1")
    expect newer.ends_with(first_page.text_at("tenders.0.id"))
    second_page = ann.get("/tenders?from={first_page.text_at("next")}")
    expect older.ends_with(second_page.text_at("tenders.0.id"))
  })
}

test "the division approves contractors and revokes its approval" {
  with_server(() => {
    (division, ann) = (log_in("division"), sign_up("ann"))
    expect ann.put("/contractors/ann", "").status() == 403
    expect division.put("/contractors/nobody", "").status() == 404
    expect division.put("/contractors/division", "").status() == 409
    expect division.put("/contractors/ann", "").status() == 204
    expect division.get("/contractors").json_at("contractors") == `["ann"]`
    expect division.delete("/contractors/ann").status() == 204
    expect division.get("/contractors").json_at("contractors") == "[]"
  })
}

fn contractor(division: TestClient, name: Str) -> TestClient {
  client = sign_up(name)
  expect division.put("/contractors/{name}", "").status() == 204
  client
}

const at_night = [closed("AB1", 0, 120)]
const in_the_peak = [closed("AB1", 420, 540)]  // This holds L2 for 7 minutes, which costs 143.50.

fn bid(client: TestClient, tender: Str, price: Money, closures: [Closure]) -> Reply {
  client.put("{tender}/bid", json.object().put("price", price).put("closures", closures).finish())
}

test "a contractor can replace or withdraw its bid until closing" {
  with_server(() => {
    division = log_in("division")
    (ann, tender) = (contractor(division, "ann"), publish(division))
    expect bid(ann, tender, 900, at_night).status() == 200
    expect ann.delete("{tender}/bid").status() == 204
    expect ann.get("{tender}/bid").status() == 404 and ann.delete("{tender}/bid").status() == 404
    expect bid(ann, tender, 800, at_night).status() == 200
    expect bid(ann, tender, 700, in_the_peak).status() == 200

    wait(1h)
    expect bid(ann, tender, 600, at_night).status() == 409
    expect ann.delete("{tender}/bid").status() == 409
    expect ann.get("{tender}/bid").json_at("price") == "700.00"
  })
}

test "a bid needs approval and all of the work, and a refused one leaves the last in place" {
  with_server(() => {
    division = log_in("division")
    (ann, tender) = (contractor(division, "ann"), publish(division))
    expect bid(sign_up("bo"), tender, 900, at_night).status() == 403
    expect bid(division, tender, 900, at_night).status() == 403
    expect bid(ann, "/tenders/unknown", 900, at_night).status() == 404
    expect bid(ann, tender, 900, at_night).status() == 200
    expect bid(ann, tender, 800, [closed("AB1", 0, 119)]).text_at("error") == "omits_work"
    expect bid(ann, tender, -1, at_night).status() == 400
    _ = division.delete("/contractors/ann")
    expect bid(ann, tender, 800, at_night).status() == 403
    expect ann.get("{tender}/bid").json_at("price") == "900.00"
  })
}

// This runs in two worlds, and Ann bids in only one. Then the others try every route, and the test
// fails if they're sent anything different.
test "before closing, not even the division can tell that Ann has bid" {
  two_worlds.run(with_server, worlds => {
    division = log_in("division")
    (ann, bo, tender) = (contractor(division, "ann"), contractor(division, "bo"), publish(division))
    _ = bid(bo, tender, 800, in_the_peak)
    _ = worlds.secretly(
      owner: ann,
      outsiders: [bo, division, anonymous()],
      () => bid(ann, tender, 900, at_night),
    )
  })
}

fn wait_for_ranking(client: TestClient, tender: Str) {
  expect becomes_true(1m, () => client.get(tender).text_at("stage") == "ranked")
}

test "a tender closes by itself, and stays closed if the clock goes back" {
  with_server(() => {
    division = log_in("division")
    (ann, tender) = (contractor(division, "ann"), publish(division))
    expect bid(ann, tender, 900, at_night).status() == 200
    wait(59m)
    expect ann.get(tender).text_at("stage") == "bidding"
    wait(1m)
    wait_for_ranking(ann, tender)

    move_clock(-30m)
    expect bid(ann, tender, 800, at_night).status() == 409
  })
}
