// Takes the largest tender that the limits allow from publishing to billing, on the built server,
// and kills the server on the way.
import exec
import json { Json }
import settings
import tasks
import web

const sections = 200
const trains = 10_000
const legs_per_train = 10
const closures = 1_000
const day = 24 * 60
const year = 366 * day

data Section is Json { from: Text, to: Text, tracks: List<Text> }
data Leg is Json { departs: Int, arrives: Int }
data Train is Json { name: Text, class: Text, from: Text, to: Text, legs: List<Leg> }

data Rate is Json {
  per_minute: Int = 10_000,
  cancellation: Int = 100_000_000,
  priority: Int? = none,
  longest_wait: Int? = none,
}

data Job is Json { track: Text, minutes: Int = 1, shortest_closure: Int = 1 }
data Closure is Json { track: Text, from: Int, until: Int }

// Every name is as long as it may be, and they differ only at the end.
fn name(kind: Str, number: Int) -> Text { "{kind}{number}".pad_start(64, '-') }

// The last sets out as the year's last day begins, so the window is the whole year. None may wait a
// whole day, so closing the line for that window cancels them all.
fn train(number: Int) -> Train {
  (a, b) = (name("station", 0), name("station", legs_per_train))
  (from, to) = if number % 2 == 0 { (a, b) } else { (b, a) }
  starts = year - day - 50 * (trains - 1 - number)
  legs = List.filled_by(legs_per_train, i => Leg {
    departs: starts + 3 * i,
    arrives: starts + 3 * i + 2,
  })

  Train { name: name("train", number), class: "impatient", from, to, legs }
}

// These fill all eight tracks, with a train on each in every minute.
fn rush_hour_train(number: Int) -> Train {
  starts = 10_000 + number / 8
  Train {
    name: name("train", number),
    class: "express",
    from: name("station", 0),
    to: name("station", legs_per_train),
    legs: List.filled_by(legs_per_train, i => Leg { departs: starts + i, arrives: starts + i + 1 }),
  }
}

// The expresses take each section's first track all year, and leave no gap for a slow freight
// train.
fn express_or_freight(number: Int) -> Train {
  (class, minutes) = if number % 2 == 0 { ("priority 9", 1) } else { ("priority 0", 200) }
  starts = 10_000 + 50 * number
  legs = List.filled_by(legs_per_train, i => Leg {
    departs: starts + minutes * i,
    arrives: starts + minutes * (i + 1),
  })

  Train { ..rush_hour_train(number), class, legs }
}

// All use each section's first track, and each goes ahead of all the trains of a higher priority.
fn lowest_first(number: Int) -> Train {
  Train { ..rush_hour_train(number), class: "priority {number / 1000}", legs: train(number).legs }
}

// Each of the first `jobs` tracks has a minute's work, and the window is as long as it may be.
fn largest_tender(closes_at: Moment, jobs: Size, make_train: fn(Int) -> Train) -> Text {
  line = List.filled_by(sections, i => Section {
    from: name("station", i),
    to: name("station", i + 1),
    tracks: List.filled_by(8, track => name("track", 8 * i + track)),
  })

  var charges = Map<Text, Rate>()
  charges["express"] = Rate {}
  charges["impatient"] = Rate { longest_wait: day - 1 }
  for priority in 0..10 {
    charges["priority {priority}"] = Rate { priority, longest_wait: 1440 }
  }

  last_day = make_train(trains - 1).legs[0].departs / day
  terms = json.object()
    .put("starts_at", closes_at)
    .put("line", line)
    .put("timetable", List.filled_by(trains, i => make_train(i)))
    .put("headway", 1)
    .put("longest_wait", 1440)
    .put("charges", charges)
    .put("overrun_fee", 10_000)
    .put("work", List.filled_by(jobs, i => Job { track: name("track", i) }))
    .object("window", json.object().put("from", 0).put("until", (last_day + 1) * day))
  json.object()
    .put("title", "Everything")
    .put("closes_at", closes_at)
    .object("terms", terms)
    .finish()
}

// These are all over before the first train, so that every train has to look past every one.
fn early_closures(offset: Int) -> List<Closure> {
  List.filled_by(closures, i => Closure {
    track: name("track", 0),
    from: 4 * i + offset,
    until: 4 * i + offset + 1,
  })
}

// The most that can be reported, with each closure in a gap of `early_closures(0)`.
fn early_overruns() -> List<Closure> { early_closures(1) + early_closures(3) }

// Every track is closed for as long as can be reported.
fn longest_overruns() -> List<Closure> {
  List.filled_by(8 * sections, i => Closure {
    track: name("track", i),
    from: -year,
    until: 2 * year,
  })
}

fn many_tracks_closed(until: Int) -> List<Closure> {
  List.filled_by(closures, i => Closure { track: name("track", i), from: 0, until })
}

// Each section holds the rush hour for a tenth of the longest wait, so every train joins a queue of
// over a thousand at every station.
fn longest_queues() -> List<Closure> {
  List.filled_by(8 * legs_per_train, i => Closure {
    track: name("track", i),
    from: 0,
    until: 10_000 + i / 8 + 144 * (i / 8 + 1),
  })
}

// Starts the server, and waits until it says that it's ready.
fn start() -> exec.Child {
  program = settings.program("PROGRAM") else panic("PROGRAM isn't set")
  options = exec.Start {
    output: :pipe,
    error: :inherit,
    overrides: exec.any_environment(),
    settings: [
      exec.EnvVar { name: "DIVISION_NAME", value: "division" },
      exec.EnvVar { name: "DIVISION_PASSWORD", value: "a long password" },
    ],
  }

  :started(server) = exec.start(program, options) else panic("the server didn't start")
  if Exec.stream(server, :output)?.next() is none { panic("the server didn't start") }
  server
}

fn call(api: web.Client, method: Str, path: Url, body: Str = "") -> json.Doc {
  began = Clock.monotonic()
  request = web.Request { method, body: if body.is_empty() { :empty } else { :json(body) } }
  reply = api.request(path, request)
  Console.print("{method} {Str(path)}: {Clock.monotonic() - began}")
  json.parse(if reply.body.is_empty() { "null".bytes } else { reply.body[..] })
}

fn sign_in(path: Url, user: Str) -> web.Client {
  url = settings.url("URL") else panic("URL isn't set")
  login = json.object().put("name", user).put("password", "a long password").finish()
  token = call(web.Client { site: web.site(url) }, "POST", path, login).at("token").text()
  web.Client { site: web.site(url), auth: web.bearer_from_secret(token, url) }
}

fn bid(api: web.Client, id: Str, price: Int, plan: [Closure]) {
  _ = call(
    api,
    "PUT",
    "/tenders/{id}/bid",
    json.object().put("price", price).put("closures", plan).finish(),
  )
}

fn publish(division: web.Client, tender: Str) -> Text {
  call(division, "POST", "/tenders", tender).at("id").text()
}

fn wait_for_ranking(api: web.Client, id: Str) {
  deadline = Clock.monotonic() + 60s
  while call(api, "GET", "/tenders/{id}").at("stage").text() != "ranked" {
    if Clock.monotonic() > deadline { panic("the tender wasn't ranked") }
    _ = tasks.sleep(1s)
  }
}

fn check(what: Str, found: json.Node, expected: Str) {
  if found.json() != expected { panic("{what} is {found.json()}, and not {expected}") }
}

// Judges, tries and bills a tender on which Ann's plan is out of the trains' way.
fn check_undisturbed(division: web.Client, id: Str) {
  wait_for_ranking(division, id)
  closed = json.object().put("closures", many_tracks_closed(until: 1)).finish()
  for reply in [
    call(division, "GET", "/tenders/{id}/ranking/1"),
    call(division, "POST", "/tenders/{id}/trial", closed),
    call(division, "PUT", "/tenders/{id}/actual", closed),
  ] {
    check("the charge with priorities", reply.at("disruption").at("charge"), "0.00")
  }
}

// Publishes a tender whose body is as large as it may be, and tries its terms with the most
// closures.
fn check_largest_trial(division: web.Client) {
  compact = largest_tender(Clock.now() + 1h, closures, lowest_first)
  tender = compact.replace(`"line":`, `"line":` + " ".repeat((16 << 20) - compact.size))
  id = publish(division, tender)

  (_, terms_to_end) = tender.cut_text(`"terms":`)
  closed = json.object().put("closures", early_overruns()).finish()
  tried = call(
    division,
    "POST",
    "/trial",
    closed.trim_suffix("}") + `,"terms":` + (terms_to_end else panic("a tender has terms")),
  )
  if tried.root().json() != call(division, "POST", "/tenders/{id}/trial", closed).root().json() {
    panic("the terms were tried differently once they were published")
  }
}

fn check_place(api: web.Client, id: Str, price: Int, plan: [Closure], total: Str, rank: Str) {
  body = json.object().put("price", price).put("closures", plan).finish()
  tried = call(api, "POST", "/tenders/{id}/trial", body)
  check("a trial's total", tried.at("total"), total)
  check("a trial's rank", tried.at("rank"), rank)
}

fn main() {
  var server = start()
  (division, ann, bo) =
    (sign_in("/login", "division"), sign_in("/join", "ann"), sign_in("/join", "bo"))
  _ = call(division, "PUT", "/contractors/ann")
  _ = call(division, "PUT", "/contractors/bo")

  // A plan can have all of its closures on one track only if no other has a job.
  id = publish(division, largest_tender(Clock.now() + 15s, 1, train))
  bid(ann, id, 1_000_000_000_000, early_closures(0))

  wide = publish(division, largest_tender(Clock.now() + 15s, closures, train))
  bid(ann, wide, 1_000_000_000_000, many_tracks_closed(until: 1))
  bid(bo, wide, 1, many_tracks_closed(until: year))

  busy = publish(division, largest_tender(Clock.now() + 15s, 8 * legs_per_train, rush_hour_train))
  bid(ann, busy, 0, longest_queues())

  mixed = publish(division, largest_tender(Clock.now() + 15s, closures, express_or_freight))
  bid(ann, mixed, 0, many_tracks_closed(until: 1))

  layered = publish(division, largest_tender(Clock.now() + 15s, closures, lowest_first))
  bid(ann, layered, 0, many_tracks_closed(until: 1))

  _ = exec.stop(server, :kill, 0s)
  server = start()
  _ = call(ann, "GET", "/tenders/{id}/terms")
  _ = call(
    ann,
    "POST",
    "/tenders/{id}/trial",
    json.object().put("closures", early_overruns()).finish(),
  )

  for tender in [id, wide, busy] {
    wait_for_ranking(ann, tender)
    check("the winner", call(ann, "GET", "/tenders/{tender}/ranking").at("winner"), `"ann"`)
  }

  check("Bo's total", call(ann, "GET", "/tenders/{wide}/ranking/2").at("total"), "1000000000001.00")

  top_price = 1_000_000_000_000
  check_place(bo, id, top_price, early_closures(0), "1000000000000.00", "2")
  check_place(bo, id, 0, early_overruns(), "0.00", "null")
  check_place(bo, wide, top_price, many_tracks_closed(until: year), "2000000000000.00", "3")
  check_place(bo, busy, 0, longest_queues(), "144000000000.00", "2")

  // Every train is 1,440 minutes late.
  queues = json.object().put("closures", longest_queues()).finish()
  for reply in [
    call(ann, "GET", "/tenders/{busy}/ranking/1"),
    call(ann, "POST", "/tenders/{busy}/trial", queues),
    call(division, "PUT", "/tenders/{busy}/actual", queues),
  ] {
    check("the queues' charge", reply.at("disruption").at("charge"), "144000000000.00")
  }

  for (actual, total) in [
    (early_closures(0), "0.00"),
    (early_closures(2), "10000000.00"),
    (early_overruns(), "20000000.00"),
    (many_tracks_closed(until: year), "6270390000000.00"),
    (longest_overruns(), "26297910000000.00"),
  ] {
    _ = call(
      division,
      "PUT",
      "/tenders/{id}/actual",
      json.object().put("closures", actual).finish(),
    )
    check("the bill", call(ann, "GET", "/tenders/{id}/bill").at("total"), total)
  }

  for tender in [mixed, layered] { check_undisturbed(division, tender) }
  check_largest_trial(division)

  if exec.stop(server, :term, 10s) is not :exited(0) { panic("the server didn't stop cleanly") }
}
