// Trying closures on a tender or on unpublished terms, and trying a price.
import json
import sim
import tasks
import server/scenarios { anonymous, move_clock, wait }
import ../money { Money }
import ../plans { Closure }
import ../samples {
  at_night, closed, in_the_peak, l2_held_for_x1, no_closures, no_disruption, on_the_second_day,
}
import ../terms { Terms }
import ./steps {
  bid, close, contractor, log_in, offer, placing, post_tender, publish, ranked_tender,
  readme_offers, refusal, report, sign_up, Span, span, three_way_tender, trial, try_terms,
  wait_for_ranking, with_server,
}

with scenarios

test "a trial shows each train's passage, and the disruption that a bid is later charged" {
  with_server(() => {
    division = log_in("division")
    (tender, clients) = three_way_tender(division)
    tried = trial(clients[0], tender, in_the_peak)
    expect tried.json_at("tracks.AB1") == "[]"
    expect tried.json_at("tracks.AB2")
      == `[{"train":"X1","direction":"outbound","enters":480,"leaves":490},`
        + `{"train":"L2","direction":"inbound","enters":492,"leaves":507}]`
    expect trial(clients[0], tender, [closed("XY1", 0, 9)]).status() == 422

    close(division, tender)
    expect division.get("{tender}/ranking/2").json_at("disruption") == tried.json_at("disruption")
  })
}

test "a trial or a report may close a track after the timetable's last day" {
  with_server(() => {
    division = log_in("division")
    tender = ranked_tender(division, [offer("ann", 900, at_night)])
    expect trial(division, tender, on_the_second_day).status() == 200
    expect try_terms(division, samples.terms(), on_the_second_day).status() == 200
    expect report(division, tender, on_the_second_day).json_at("total") == "1200.00"
  })
}

test "the division tries terms as if they were published, even for the past, and saves nothing" {
  with_server(() => {
    division = log_in("division")
    var terms = samples.terms_with_slow_local(express_priority: 1)
    published = trial(division, publish(division, terms), in_the_peak)
    listed = division.get("/tenders")

    terms.starts_at = each(terms.starts_at, Moment.epoch())
    tried = try_terms(division, terms, in_the_peak)
    expect tried.status() == 200 and tried.body == published.body
    expect tried.json_at("disruption") == l2_held_for_x1
    expect division.get("/tenders").body == listed.body
  })
}

test "only the division tries terms" {
  with_server(() => {
    terms: Terms? = each(some(samples.terms_with_slow_local(express_priority: 1)), none)
    expect try_terms(sign_up("ann"), terms, in_the_peak).status() == 403
    expect try_terms(anonymous(), terms, in_the_peak).status() == 401
  })
}

// Each of these is refused in a trial of the sample, with this status and field.
const flawed_closures: List<(List<Span>?, Text)> = [
  ([span("ZZ9", 420, 540)], "422 closures[0].track"),
  ([span("AB1", 0, 9), span("AB1", 8, 20)], "422 closures[1]"),
  ([span("AB1", 9, 9)], "400 closures[0]"),
  ([span("AB1", -527_041, 0)], "400 closures[0].from"),
  (List.filled_by(2001, i => span("AB1", i, i + 1)), "400 closures"),
  (none, "400 closures"),  // This is sent as null.
]

test "closures that are tried with terms get any trial's refusals" {
  with_server(() => {
    division = log_in("division")
    tender = publish(division)
    for (closures, expected) in flawed_closures {
      refused = try_terms(division, samples.terms(), closures)
      expect refusal(refused) == expected
      expect refused.body == trial(division, tender, closures).body
    }

    expect refusal(division.post("/trial", `{"terms":` + samples.terms_json + "}"))
      == "400 closures"
  })
}

test "terms that are tried are refused as in publishing, whatever is wrong with the closures" {
  with_server(() => {
    division = log_in("division")
    flawed_terms: List<(json.Tree, Text)> = [
      (
        samples.terms_where("charges.local.longest_wait", "49"),
        "422 terms.charges.local.cancellation",
      ),
      (samples.terms_where("charges.local.priority", "10"), "400 terms.charges.local.priority"),
      (
        json.decode<json.Tree>(json.encode(samples.terms_with_two_expresses(1))),
        "422 terms.timetable[0]",
      ),
    ]

    for (terms, expected) in flawed_terms {
      published = post_tender(division, terms)
      expect refusal(published) == expected
      expect try_terms(division, terms, no_closures).body == published.body
      for (closures, _) in flawed_closures {
        expect try_terms(division, terms, closures).body == published.body
      }
    }
  })
}

test "a price adds a total and a rank to a trial's reply, and changes nothing else in it" {
  with_server(() => {
    (tender, ann) = (ranked_tender(log_in("division"), readme_offers), log_in("ann"))
    plain = trial(ann, tender, at_night)
    shown = `{"disruption":` + no_disruption + `,"tracks":` + plain.json_at("tracks")
    expect plain.body == shown + "}"

    cases: List<(Money, Text)> = [
      (9999.99, `,"total":9999.99,"rank":1}`),
      (10_020, `,"total":10020.00,"rank":2}`),
      (20_000, `,"total":20000.00,"rank":3}`),
    ]

    for (price, added) in cases {
      expect trial(ann, tender, at_night, price: price).body == shown + added
    }
  })
}

test "a trial's total counts its delays and its cancellations" {
  with_server(() => {
    division = log_in("division")
    blocked = [closed("AB1", 0, 511), closed("AB2", 0, 511)]
    tried = trial(division, publish(division), blocked, price: 1_000_000_000_000)
    expect tried.json_at("disruption.delays.0.charge") == "533.00"
    expect tried.json_at("disruption.cancellations.0.charge") == "5000.00"
    expect tried.json_at("total") == "1000000005533.00"
  })
}

test "everyone's trial is placed by total, then by disruption, and then behind the bid" {
  with_server(() => {
    division = log_in("division")
    (tender, ann, bo) = (ranked_tender(division, readme_offers), log_in("ann"), log_in("bo"))
    (never_approved, before) = (sign_up("cy"), ann.get("{tender}/ranking"))
    cases: List<(List<Closure>, Money, Text)> = [
      (in_the_peak, 9856.49, "9999.99 1"),
      (in_the_peak, 9856.50, "10000.00 2"),
      (in_the_peak, 9900, "10043.50 3"),
      (at_night, 10_000, "10000.00 2"),
      (at_night, 10_043.50, "10043.50 2"),
      (at_night, 10_043.51, "10043.51 3"),
    ]

    for (plan, price, expected) in cases {
      tried = trial(ann, tender, plan, price: price)
      expect placing(tried) == expected
      for other in [bo, division, never_approved] {
        expect trial(other, tender, plan, price: price).body == tried.body
      }
    }

    expect ann.get("{tender}/ranking").body == before.body
  })
}

test "closures that wouldn't pass as a plan get a total and no place" {
  with_server(() => {
    (tender, ann) = (ranked_tender(log_in("division"), readme_offers), log_in("ann"))
    before = (ann.get("{tender}/ranking").body, ann.get("{tender}/bid").body)
    not_plans: List<List<Closure>> = [
      [closed("AB1", 0, 119)],
      [closed("AB1", 0, 120), closed("BC1", 0, 60)],
      [closed("AB1", 1400, 1520)],
      [closed("AB1", -1, 120)],
      [],
    ]

    for closures in not_plans {
      tried = trial(ann, tender, closures, price: 1)
      expect tried.status() == 200 and placing(tried) == "1.00 null"
    }

    expect (ann.get("{tender}/ranking").body, ann.get("{tender}/bid").body) == before
  })
}

// These close AB1 for the night's two hours, and then for single minutes after the trains have
// gone.
fn closures_numbering(count: Size) -> List<Closure> {
  at_night[..] + List.filled_by(count - 1, i => closed("AB1", 600 + i, 601 + i))
}

test "a trial has a place with 1,000 closures, and none with more" {
  with_server(() => {
    division = log_in("division")
    tender = ranked_tender(division, [offer("ann", 900, at_night)], samples.terms_for_a_year())
    for (count, expected) in [(1000, "1.00 1"), (1001, "1.00 null"), (2000, "1.00 null")] {
      expect placing(trial(division, tender, closures_numbering(count), price: 1)) == expected
    }
  })
}

test "a trial is first on a tender that drew no bids, whatever was bid on another" {
  with_server(() => {
    division = log_in("division")
    (empty, _, ann) = (publish(division), ranked_tender(division, readme_offers), log_in("ann"))
    wait_for_ranking(ann, empty)
    expect placing(trial(ann, empty, in_the_peak, price: 0)) == "143.50 1"
    expect placing(trial(ann, empty, in_the_peak, price: 20_000)) == "20143.50 1"
  })
}

test "a trial has no place while bidding is open, or once the tender is canceled" {
  with_server(() => {
    division = log_in("division")
    (ann, tender, other) = (contractor(division, "ann"), publish(division), publish(division))
    expect placing(trial(ann, tender, in_the_peak, price: 800)) == "943.50 null"
    expect ann.get("{tender}/bid").status() == 404

    sealed = bid(ann, tender, 900, at_night)
    for client in [ann, division] {
      expect placing(trial(client, tender, in_the_peak, price: 800)) == "943.50 null"
    }

    expect ann.get("{tender}/bid").body == sealed.body
    expect division.post("{tender}/cancel", "").status() == 204
    close(division, other)
    expect placing(trial(ann, tender, in_the_peak, price: 800)) == "943.50 null"
  })
}

test "a trial that races the closing is placed among all the bids, or not at all" {
  set_time_limit(2m)
  with_server(() => {
    division = log_in("division")
    (tender, clients) = three_way_tender(division)
    plan = at_night[..] + [closed("AB2", 600, 601)]
    move_clock(1h)
    replies = simulate(only: [], () => tasks.map_index(3, i => {
      wait(1ms * Sim.below(1000))
      trial(clients[i], tender, plan, price: 20_000)
    }))

    for reply in replies { expect reply.json_at("rank") is "null" | "4" }
    wait_for_ranking(division, tender)
    expect trial(division, tender, plan, price: 20_000).json_at("rank") == "4"
  })
}

fn body_with_price(price_json: Str, closures_json: Str) -> Text {
  `{"price":` + price_json + `,"closures":` + closures_json + "}"
}

test "a trial refuses a price as a bid does, before it checks its closures against the line" {
  with_server(() => {
    division = log_in("division")
    (ann, tender) = (contractor(division, "ann"), publish(division))
    closures = json.encode([closed(each("AB1", "ZZ9"), 0, 120)])
    for price in ["-1", "1.001", "null", "1000000000000.01", `"one"`, "true"] {
      body = body_with_price(price, closures)
      expect refusal(ann.post("{tender}/trial", body)) == "400 price"
      expect refusal(ann.put("{tender}/bid", body)) == "400 price"
    }
  })
}

test "a trial reads a price as a bid does" {
  with_server(() => {
    division = log_in("division")
    (ann, tender) = (contractor(division, "ann"), publish(division))
    for price in ["0", `"1"`, "1e2", "1.000", "1000000000000"] {
      body = body_with_price(price, json.encode(at_night))
      expect ann.post("{tender}/trial", body).json_at("total")
        == ann.put("{tender}/bid", body).json_at("price")
    }
  })
}

test "a price changes no refusal of a trial, and can't be sent with terms" {
  with_server(() => {
    division = log_in("division")
    (tender, ann) = (ranked_tender(division, readme_offers), log_in("ann"))
    for (closures, expected) in flawed_closures {
      refused = trial(ann, tender, closures, price: 1)
      expect refusal(refused) == expected
      expect refused.body == trial(ann, tender, closures).body
    }

    expect trial(anonymous(), tender, at_night, price: 1).status() == 401
    expect trial(ann, "/tenders/unknown", at_night, price: 1).status() == 404
    with_terms = json.object().put("terms", samples.terms()).put("closures", at_night)
    expect refusal(division.post("/trial", with_terms.put("price", 1).finish())) == "400 price"
  })
}
