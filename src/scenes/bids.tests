// Sealing, replacing and withdrawing bids, and which plans are refused.
import json
import sim
import tasks
import server/scenarios { move_clock, wait }
import ../plans { Closure }
import ../samples { at_night, closed, in_the_peak }
import ./steps {
  bid, close, contractor, log_in, publish, ranked_names, refusal_code, report, sign_up,
  three_way_tender, trial, wait_for_ranking, with_server,
}

with scenarios

test "a contractor can replace or withdraw its bid until closing" {
  with_server(() => {
    division = log_in("division")
    (ann, tender) = (contractor(division, "ann"), publish(division))
    expect bid(ann, tender, 900, at_night).status() == 200
    expect ann.delete("{tender}/bid").status() == 204
    expect ann.get("{tender}/bid").status() == 404 and ann.delete("{tender}/bid").status() == 404
    expect bid(ann, tender, 800, at_night).status() == 200
    expect bid(ann, tender, 700, in_the_peak).status() == 200

    wait(1h)
    expect bid(ann, tender, 600, at_night).status() == 409
    expect ann.delete("{tender}/bid").status() == 409
    expect ann.get("{tender}/bid").json_at("price") == "700.00"
    expect ann.get("{tender}/bid").json_at("closures") == json.encode(in_the_peak)
  })
}

test "a bid needs approval and all of the work, and a refused one leaves the last in place" {
  with_server(() => {
    division = log_in("division")
    (ann, tender) = (contractor(division, "ann"), publish(division))
    expect bid(sign_up("bo"), tender, 900, at_night).status() == 403
    expect bid(division, tender, 900, at_night).status() == 403
    expect bid(ann, "/tenders/unknown", 900, at_night).status() == 404
    expect bid(ann, tender, 900, at_night).status() == 200
    expect bid(ann, tender, 800, [closed("AB1", 0, 119)]).text_at("error") == "omits_work"
    expect bid(ann, tender, -1, at_night).status() == 400
    _ = division.delete("/contractors/ann")
    expect bid(ann, tender, 800, at_night).status() == 403
    expect ann.get("{tender}/bid").json_at("price") == "900.00"
  })
}

test "a plan is refused if it's outside the window, off the line or offers a minute twice" {
  with_server(() => {
    division = log_in("division")
    (ann, tender) = (contractor(division, "ann"), publish(division))
    sealed = bid(ann, tender, 900, at_night)
    unfair: List<(List<Closure>, Text)> = [
      ([closed("AB1", 1321, 1441)], "closures[0]"),
      ([closed("AB1", -1, 120)], "closures[0]"),
      ([closed("AB1", 0, 60), closed("AB1", 0, 60)], "closures[1]"),
      ([closed("AB1", 0, 120), closed("XY1", 0, 9)], "closures[1].track"),
    ]

    for (plan, field) in unfair {
      reply = bid(ann, tender, 800, plan)
      expect reply.status() == 422 and reply.text_at("field") == field
      expect ann.get("{tender}/bid").body == sealed.body
    }

    expect bid(ann, tender, 800, [closed("AB1", 1380, 1440), closed("AB1", 0, 60)]).status() == 200
  })
}

test "closures that touch count separately toward the shortest closure" {
  with_server(() => {
    division = log_in("division")
    (ann, tender) = (contractor(division, "ann"), publish(division))
    expect refusal_code(bid(ann, tender, 900, [closed("AB1", 0, 30), closed("AB1", 30, 120)]))
      == "422 omits_work"
    expect bid(ann, tender, 900, [closed("AB1", 0, 60), closed("AB1", 60, 120)]).status() == 200
  })
}

// The last two hold L2 back until X1 has gone.
const with_needless_closures = [
  closed("AB1", 420, 540),
  closed("BC1", 455, 465),
  closed("BC2", 455, 465),
]

test "a dearer bid can't win by closing tracks that have no work" {
  with_server(() => {
    division = log_in("division")
    (ann, bo) = (contractor(division, "ann"), contractor(division, "bo"))
    tender = publish(division, samples.terms_with_slow_local())
    expect bid(ann, tender, 10_000, in_the_peak).status() == 200
    sealed = bid(bo, tender, 14_000, in_the_peak)

    refused = bid(bo, tender, 14_000, with_needless_closures)
    expect refused.status() == 422
    expect refused.text_at("error") == "no_work" and refused.text_at("field") == "closures[1].track"
    expect bo.get("{tender}/bid").body == sealed.body

    close(division, tender)
    expect ranked_names(division, tender) == "ann bo"
    for (rank, total) in [(1, "15000.00"), (2, "19000.00")] {
      judged = division.get("{tender}/ranking/{rank}")
      expect judged.json_at("total") == total
      expect judged.json_at("disruption.cancellations")
        == `[{"train":"X1","at":"Ash","charge":5000.00}]`
    }
  })
}

test "a trial may close tracks that have no work, and a bid of just those still omits the work" {
  with_server(() => {
    division = log_in("division")
    (bo, tender) = (contractor(division, "bo"), publish(division, samples.terms_with_slow_local()))
    tried = trial(bo, tender, with_needless_closures)
    expect tried.status() == 200
    expect tried.json_at("disruption")
      == `{"delays":[{"train":"L2","minutes":13,"charge":266.50}],`
        + `"cancellations":[],"charge":266.50}`
    expect bid(bo, tender, 14_000, [closed("AB2", 420, 540)]).text_at("error") == "omits_work"
  })
}

test "a revoked contractor's bid stands unless it's withdrawn" {
  with_server(() => {
    division = log_in("division")
    (tender, clients) = three_way_tender(division)
    for name in ["ann", "bo"] {
      expect division.delete("/contractors/{name}").status() == 204
    }

    expect clients[0].delete("{tender}/bid").status() == 204
    close(division, tender)
    expect ranked_names(division, tender) == "bo cy"
    expect report(division, tender, at_night).text_at("contractor") == "bo"
  })
}

test "of bids that race each other and the closing, just the accepted ones are ranked" {
  set_time_limit(2m)
  with_server(() => {
    division = log_in("division")
    (tender, clients) =
      (publish(division), ["ann", "bo", "cy"].map(name => contractor(division, name)))
    (replies, _) = simulate(
      only: [],
      () => tasks.all(
        () => tasks.map_index(3, i => {
          wait(1ms * Sim.below(4))
          bid(clients[i], tender, 900, at_night)
        }),
        () => {
          wait(2ms)
          move_clock(1h)
        },
      ),
    )

    wait_for_ranking(division, tender)
    ranking = division.get("{tender}/ranking")
    for i, name in ["ann", "bo", "cy"] {
      expect replies[i].status() == if ranking.contains(`"` + name + `"`) { 200 } else { 409 }
    }
  })
}

test "whatever fails, a bid that was acknowledged is ranked" {
  set_time_limit(2m)
  with_server(() => {
    division = log_in("division")
    (tender, clients) = (publish(division), ["ann", "bo"].map(name => contractor(division, name)))
    replies = simulate(() => tasks.map_index(2, i => bid(clients[i], tender, 900, at_night)))
    close(division, tender)
    for i, name in ["ann", "bo"] {
      if replies[i].end is :status(200) {
        expect division.get("{tender}/ranking").contains(`"` + name + `"`)
      }
    }
  })
}
