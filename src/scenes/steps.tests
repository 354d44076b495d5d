// The steps that scenes share. A scene runs the real server on a simulated network, disk and clock,
// which starts at 09:00 on 2027-03-01. Each other file in this folder has one subject's scenes.
import json { Json }
import server/scenarios {
  Reply, TestClient, anonymous, as_user, becomes_true, checkpoint, move_clock, start,
}
import ../main
import ../money { Money }
import ../plans { Closure }
import ../samples { at_night, closed, in_the_peak }
import ../terms { Job, Terms }

pub const first_settings = ["DIVISION_NAME=division", "DIVISION_PASSWORD=division password"]

pub fn with_server(scene: fn()) { scenarios.run(main.main, settings: first_settings, scene) }

// Returns a refusal's status and field.
pub fn refusal(reply: Reply) -> Text { "{reply.status()} {reply.text_at("field")}" }

// Returns a refusal's status and code.
pub fn refusal_code(reply: Reply) -> Text { "{reply.status()} {reply.text_at("error")}" }

// Accounts

pub fn join_as(name: Str, password: Str = "a long password") -> Reply {
  anonymous().post("/join", json.object().put("name", name).put("password", password).finish())
}

pub fn try_login(name: Str, password: Str) -> Reply {
  anonymous().post("/login", json.object().put("name", name).put("password", password).finish())
}

pub fn sign_up(name: Str) -> TestClient {
  as_user(name).with_login(join_as(name, "{name} password"))
}

pub fn log_in(name: Str) -> TestClient {
  as_user(name).with_login(try_login(name, "{name} password"))
}

// Returns a new account that the division has approved.
pub fn contractor(division: TestClient, name: Str) -> TestClient {
  client = sign_up(name)
  expect division.put("/contractors/{name}", "").status() == 204
  client
}

pub fn change_password(client: TestClient, was: Str, password: Str) -> Reply {
  client.post(
    "/password",
    json.object().put("old_password", was).put("new_password", password).finish(),
  )
}

pub fn restart_as(division: Str) {
  start(["DIVISION_NAME={division}", "DIVISION_PASSWORD={division} password"])
}

// Returns 200 for a client whose session works, and otherwise 401.
pub fn session_status(client: TestClient) -> Int { client.get("/tenders").status() }

// Publishing

const ten_o_clock = "2027-03-01T10:00:00Z"

pub fn from_now(delay: Duration) -> Text { "{Moment.from_ms(checkpoint().at) + delay}" }

pub fn post_tender<T: Json>(
  client: TestClient,
  terms: T,
  closes_at: Str = ten_o_clock,
  title: Str = "New rails",
) -> Reply {
  tender = json.object().put("title", title).put("closes_at", closes_at).put("terms", terms)
  client.post("/tenders", tender.finish())
}

// Returns the path of a new tender.
pub fn publish(
  division: TestClient,
  terms: Terms = samples.terms(),
  closes_at: Str = ten_o_clock,
) -> Text {
  "/tenders/{post_tender(division, terms, closes_at).text_at("id")}"
}

// Bidding and closing

pub fn bid(client: TestClient, tender: Str, price: Money, closures: [Closure]) -> Reply {
  client.put("{tender}/bid", json.object().put("price", price).put("closures", closures).finish())
}

pub data Offer { name: Text, price: Money, plan: List<Closure> }

pub fn offer(name: Str, price: Money, plan: [Closure]) -> Offer { Offer { name, price, plan } }

// The bids in README.md. Bo wins with 10,000.00, and Ann is second with 10,043.50.
pub const readme_offers = [offer("ann", 9900, in_the_peak), offer("bo", 10_000, at_night)]

// Publishes a tender, and has a new contractor seal each offer. Returns its path, and them.
pub fn tender_with_bids(
  division: TestClient,
  offers: [Offer],
  terms: Terms = samples.terms(),
) -> (Text, List<TestClient>) {
  (tender, clients) = (publish(division, terms), offers.map(it => contractor(division, it.name)))
  for at, it in offers {
    expect bid(clients[at], tender, it.price, it.plan).status() == 200
  }

  (tender, clients)
}

// Each lower price comes with more disruption. The contractors are Ann, Bo and Cy, and Bo wins.
pub fn three_way_tender(division: TestClient) -> (Text, List<TestClient>) {
  // AB2 has a job too, so that Cy may block the line. The others do it after the trains have gone.
  var terms = samples.terms()
  terms.work.push(Job { track: "AB2", minutes: 1, shortest_closure: 1 })
  second_job = [closed("AB2", 600, 601)]
  offers = [
    offer("ann", 9900, in_the_peak[..] + second_job),
    offer("bo", 10_000, at_night[..] + second_job),
    offer("cy", 5000, [closed("AB1", 0, 511), closed("AB2", 0, 511)]),
  ]

  tender_with_bids(division, offers, terms)
}

pub const three_way_ranking = `{"winner":"bo","ranking":[`
  + `{"rank":1,"contractor":"bo","price":10000.00,"disruption":0.00,"total":10000.00},`
  + `{"rank":2,"contractor":"ann","price":9900.00,"disruption":143.50,"total":10043.50},`
  + `{"rank":3,"contractor":"cy","price":5000.00,"disruption":5533.00,"total":10533.00}]}`

pub fn wait_for_ranking(client: TestClient, tender: Str) {
  expect becomes_true(1m, () => client.get(tender).text_at("stage") == "ranked")
}

// Goes to the tender's closing time, and waits until it's ranked.
pub fn close(client: TestClient, tender: Str) {
  move_clock(1h)
  wait_for_ranking(client, tender)
}

// Returns the path of a new tender that has closed with these bids.
pub fn ranked_tender(
  division: TestClient,
  offers: [Offer],
  terms: Terms = samples.terms(),
) -> Text {
  (tender, _) = tender_with_bids(division, offers, terms)
  close(division, tender)
  tender
}

// Returns the contractors' names, with the winner first.
pub fn ranked_names(client: TestClient, tender: Str) -> Text {
  ranking = client.get("{tender}/ranking")
  List
    .filled_by(ranking.int_at("ranking.size"), at => ranking.text_at("ranking.{at}.contractor"))
    .join(" ")
}

// Trials and bills. These send any JSON as their closures, such as a list of Spans.

// This isn't a Closure, so that what a test can send isn't limited by the server's own type.
pub data Span is Json { track: Text, from: Int, until: Int }

pub fn span(track: Str, from: Int, until: Int) -> Span { Span { track, from, until } }

pub fn trial<C: Json>(client: TestClient, tender: Str, closures: C, price: Money? = none) -> Reply {
  var body = json.object()
  if price is some(amount) { body = body.put("price", amount) }
  client.post("{tender}/trial", body.put("closures", closures).finish())
}

// Returns a trial's total and rank.
pub fn placing(tried: Reply) -> Text { "{tried.json_at("total")} {tried.json_at("rank")}" }

pub fn try_terms<T: Json, C: Json>(client: TestClient, terms: T, closures: C) -> Reply {
  client.post("/trial", json.object().put("closures", closures).put("terms", terms).finish())
}

pub fn report<C: Json>(client: TestClient, tender: Str, closures: C) -> Reply {
  client.put("{tender}/actual", json.object().put("closures", closures).finish())
}

// Returns a bill's fee, extra disruption and total.
pub fn amounts(bill: Reply) -> Text {
  "{bill.json_at("fee")} + {bill.json_at("extra_disruption")} = {bill.json_at("total")}"
}
