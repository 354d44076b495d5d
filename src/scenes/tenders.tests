// Publishing, listing and canceling tenders, and which terms are refused.
import json
import server/scenarios { anonymous, kill, start }
import ../samples { ash_to_birch, at_night, no_closures }
import ../terms { Terms, Window }
import ./steps {
  bid, close, contractor, from_now, log_in, post_tender, publish, refusal, refusal_code, report,
  sign_up, three_way_tender, try_terms, with_server,
}

with scenarios

test "only the division publishes a tender" {
  with_server(() => {
    example = json.decode<json.RawJson>(samples.terms_json)
    expect post_tender(anonymous(), example).status() == 401
    expect post_tender(sign_up("ann"), example).status() == 403
    expect post_tender(log_in("division"), example).status() == 201
  })
}

test "a flawed tender is refused, and the reply says where" {
  with_server(() => {
    division = log_in("division")
    for closes_at in ["2027-03-01T08:00:00Z", "2035-06-04T00:00:01Z"] {
      expect refusal(post_tender(division, samples.terms(), closes_at)) == "422 closes_at"
    }

    for (path, value, expected) in [
      ("timetable.1.name", `"X1"`, "422 terms.timetable[1].name"),
      ("line.0.tracks", `["AB1"]`, "422 terms.timetable[1]"),
      ("timetable.0.legs.0.arrives", "480", "400 terms.timetable[0].legs[0]"),
      ("charges.local.per_minute", "-1", "400 terms.charges.local.per_minute"),
    ] {
      expect refusal(post_tender(division, samples.terms_where(path, value))) == expected
    }

    expect division.get("/tenders").int_at("tenders.size") == 0
  })
}

test "a title has 1 to 200 letters, however many bytes they take" {
  with_server(() => {
    (division, longest) = (log_in("division"), "é".repeat(200))
    accepted = post_tender(division, samples.terms(), title: longest)
    expect accepted.status() == 201 and accepted.text_at("title") == longest
    for title in ["", longest + "é"] {
      expect refusal(post_tender(division, samples.terms(), title: title)) == "400 title"
    }
  })
}

test "a tender closes after it's published, and no later than its window opens" {
  with_server(() => {
    division = log_in("division")
    terms = Terms { ..samples.terms(), window: Window { from: 600, until: 1440 } }
    for (closes_at, status) in [
      ("2027-03-01T09:00:00.000Z", 422),
      ("2027-03-01T09:01:00.000Z", 201),
      ("2035-06-04T10:00:00.000Z", 201),
      ("2035-06-04T10:00:00.001Z", 422),
    ] {
      reply = post_tender(division, terms, closes_at)
      expect reply.status() == status
      if status == 201 {
        expect division.get("/tenders/{reply.text_at("id")}").text_at("closes_at") == closes_at
      }
    }
  })
}

test "a class's own wait sets the least that its cancellation may cost" {
  with_server(() => {
    division = log_in("division")
    expect refusal(post_tender(division, samples.terms_where("charges.local.longest_wait", "49")))
      == "422 terms.charges.local.cancellation"

    var terms = Terms { ..samples.terms(), longest_wait: 60 }
    terms.charges["express"].longest_wait = 50
    expect refusal(post_tender(division, terms)) == "422 terms.charges.local.cancellation"
    terms.charges["local"].longest_wait = 48
    expect post_tender(division, terms).status() == 201
  })
}

test "a class's wait is a whole number from 0 to 1,440, and is shown just where it was given" {
  with_server(() => {
    division = log_in("division")
    for value in ["1441", "-1", "1.5", `"5"`, "null"] {
      expect refusal(
        post_tender(division, samples.terms_where("charges.local.longest_wait", value))
      ) == "400 terms.charges.local.longest_wait"
    }

    id = post_tender(division, samples.terms_where("charges.local.longest_wait", "0")).text_at("id")
    expect division.get("/tenders/{id}/terms").json_at("charges")
      == `{"express":{"per_minute":100.00,"cancellation":5000.00},`
        + `"local":{"per_minute":20.50,"cancellation":1000.00,"longest_wait":0}}`
  })
}

test "a priority is a whole number from 0 to 9" {
  with_server(() => {
    division = log_in("division")
    for value in ["10", "-1", "1.5", `"1"`, "null"] {
      expect refusal(post_tender(division, samples.terms_where("charges.local.priority", value)))
        == "400 terms.charges.local.priority"
    }

    expect post_tender(division, samples.terms_where("charges.local.priority", "9")).status() == 201
  })
}

test "a timetable has to run on time under its own priorities" {
  with_server(() => {
    division = log_in("division")
    expect post_tender(division, samples.terms_with_two_expresses(none)).status() == 201
    expect refusal(post_tender(division, samples.terms_with_two_expresses(1)))
      == "422 terms.timetable[0]"
  })
}

test "a window runs no further than the day on which the last train leaves" {
  with_server(() => {
    division = log_in("division")
    overnight = [ash_to_birch("L3", "local", 1439, 1450)]
    next_day = [ash_to_birch("L3", "local", 1440, 1450)]
    for (terms, is_accepted) in [
      (samples.terms_until(1440), true),
      (samples.terms_until(1441), false),
      (samples.terms_until(2880), false),
      (samples.terms_until(1441, overnight), false),
      (samples.terms_until(2880, next_day), true),
      (samples.terms_until(2881, next_day), false),
      (Terms { ..samples.terms_until(2881), timetable: [] }, true),
    ] {
      published = post_tender(division, terms)
      tried = try_terms(division, terms, no_closures)
      if is_accepted {
        expect published.status() == 201 and tried.status() == 200
      } else {
        expect published.status() == 422 and published.text_at("field") == "terms.window.until"
        expect published.text_at("message").contains("list each day's runs")
        expect tried.status() == 422 and tried.body == published.body
      }
    }
  })
}

test "terms with another flaw are refused for that, and not for their window" {
  with_server(() => {
    division = log_in("division")
    flawed_terms: List<(Terms, Text)> = [
      (Terms { ..samples.terms(), work: [] }, "422 terms.work"),
      (samples.terms_with_two_expresses(1), "422 terms.timetable[0]"),
    ]

    for (flawed, expected) in flawed_terms {
      terms = Terms { ..flawed, window: Window { from: 0, until: 2880 } }
      expect refusal(post_tender(division, terms)) == expected
      expect refusal(try_terms(division, terms, no_closures)) == expected
    }
  })
}

test "a window that's too long is reported before a closing time that has passed" {
  with_server(() => {
    (division, passed) = (log_in("division"), from_now(-1h))
    expect refusal(post_tender(division, samples.terms(), passed)) == "422 closes_at"
    expect refusal(post_tender(division, samples.terms_until(2880), passed))
      == "422 terms.window.until"
  })
}

test "contractors can read what was published, newest first, even after a crash" {
  with_server(() => {
    (division, ann) = (log_in("division"), sign_up("ann"))
    (older, newer) = (publish(division), publish(division))
    kill()
    start([])

    expect ann.get(older).text_at("title") == "New rails"
    expect ann.get("{older}/terms").body == json.encode(samples.terms())
    expect ann.get("/tenders/unknown").status() == 404

    first_page = ann.get("/tenders?limit=1")
    expect newer.ends_with(first_page.text_at("tenders.0.id"))
    second_page = ann.get("/tenders?from={first_page.text_at("next")}")
    expect older.ends_with(second_page.text_at("tenders.0.id"))
  })
}

test "the list of tenders has 1 to 200 on a page, and no next page after the last" {
  with_server(() => {
    division = log_in("division")
    expect division.get("/tenders").body == `{"tenders":[],"next":null}`

    for _ in 0..3 { _ = publish(division) }
    expect division.get("/tenders?limit=3").json_at("next") == "null"
    for (limit, size) in [(1, 1), (3, 3), (200, 3)] {
      expect division.get("/tenders?limit={limit}").int_at("tenders.size") == size
    }

    for limit in [0, 201] {
      expect refusal(division.get("/tenders?limit={limit}")) == "400 limit"
    }
  })
}

test "a tender can be canceled until closing, and its bids are then never opened" {
  with_server(() => {
    division = log_in("division")
    ((tender, clients), other) = (three_way_tender(division), publish(division))
    expect clients[0].post("{tender}/cancel", "").status() == 403
    expect division.post("{tender}/cancel", "").status() == 204
    expect bid(clients[0], tender, 900, at_night).status() == 409

    close(division, other)
    expect division.post("{other}/cancel", "").status() == 409
    expect division.get(tender).text_at("stage") == "canceled"
    expect division.get("{tender}/ranking/1").status() == 409
  })
}

test "a canceled tender takes no more changes, and only a bid's contractor still reads it" {
  with_server(() => {
    division = log_in("division")
    (ann, tender) = (contractor(division, "ann"), publish(division))
    sealed = bid(ann, tender, 900, at_night)
    expect sealed.status() == 200 and division.post("{tender}/cancel", "").status() == 204

    expect refusal_code(division.post("{tender}/cancel", "")) == "409 closed"
    expect refusal_code(ann.delete("{tender}/bid")) == "409 closed"
    expect ann.get("{tender}/bid").body == sealed.body
    expect division.get("{tender}/bid").status() == 404
    expect refusal_code(report(division, tender, at_night)) == "409 not_ranked"
  })
}
