// Closing a tender, and ranking its bids.
import json
import server/scenarios { becomes_true, kill, move_clock, start, TestClient, wait }
import ../money { Money }
import ../samples { at_night, closed, in_the_peak }
import ../terms { Terms }
import ./steps {
  bid, close, contractor, log_in, offer, publish, ranked_names, report, three_way_ranking,
  three_way_tender, trial, wait_for_ranking, with_server,
}

with scenarios

test "a tender closes by itself, and stays closed if the clock goes back" {
  with_server(() => {
    division = log_in("division")
    (ann, tender) = (contractor(division, "ann"), publish(division))
    expect bid(ann, tender, 900, at_night).status() == 200
    wait(59m)
    expect ann.get(tender).text_at("stage") == "bidding"
    wait(1m)
    wait_for_ranking(ann, tender)

    move_clock(-30m)
    expect bid(ann, tender, 800, at_night).status() == 409
  })
}

test "the dearest repair wins if it's the cheapest with passengers counted" {
  with_server(() => {
    division = log_in("division")
    (tender, clients) = three_way_tender(division)
    expect division.get("{tender}/ranking").status() == 409
    expect division.get("{tender}/ranking/1").status() == 409

    close(division, tender)
    expect division.get("{tender}/ranking").body == three_way_ranking
    expect clients[0].get("{tender}/ranking/3").json_at("disruption")
      == `{"delays":[{"train":"L2","minutes":26,"charge":533.00}],`
        + `"cancellations":[{"train":"X1","at":"Ash","charge":5000.00}],"charge":5533.00}`
    expect division.get("{tender}/ranking/{each(0, 4)}").status() == 404
  })
}

test "a tie goes to less disruption and then the earlier seal, and a new bid is sealed anew" {
  with_server(() => {
    division = log_in("division")
    (tender, clients) =
      (publish(division), ["ann", "bo", "cy", "di"].map(name => contractor(division, name)))
    expect bid(clients[3], tender, 756.50, in_the_peak).status() == 200

    // Bo, Cy and Ann bid in that order, and then Bo sends the same bid again.
    for at in [1, 2, 0, 1] {
      wait(1s)
      expect bid(clients[at], tender, 900, at_night).status() == 200
    }

    sealed_at = clients[1].get("{tender}/bid").text_at("sealed_at")
    close(division, tender)
    expect ranked_names(division, tender) == "cy ann bo di"
    expect sealed_at.starts_with("2027-03-01T09:00:0")
    expect division.get("{tender}/ranking/3").text_at("sealed_at") == sealed_at
  })
}

test "a tender with no bids has no winner, whatever was bid on another" {
  with_server(() => {
    division = log_in("division")
    (empty, _) = (publish(division), three_way_tender(division))
    close(division, empty)
    expect division.get("{empty}/ranking").body == `{"winner":null,"ranking":[]}`
  })
}

test "each tender's own terms decide its bids, trials, ranking and bill" {
  with_server(() => {
    division = log_in("division")
    ann = contractor(division, "ann")

    // Each has its own work, rate and fee, and then the disruption and the bill that follow.
    cases = [
      (100, 10, 1, "70.00", "5.00"),
      (110, 20, 2, "140.00", "10.00"),
      (120, 30, 3, "210.00", "15.00"),
    ]
    paths = cases.map(((minutes, rate, fee, _, _)) => {
      var terms = Terms { ..samples.terms(), overrun_fee: Money(fee) }
      terms.work[0].minutes = minutes
      terms.charges["local"].per_minute = Money(rate)
      publish(division, terms)
    })

    for at, (minutes, _, _, charge, _) in cases {
      plan = [closed("AB1", 540 - minutes, 540)]
      expect bid(ann, paths[at], 900, [closed("AB1", 541 - minutes, 540)]).status() == 422
      expect bid(ann, paths[at], 900, plan).status() == 200
      expect trial(ann, paths[at], plan).json_at("disruption.charge") == charge
    }

    move_clock(1h)
    for at, (minutes, _, _, charge, total) in cases {
      wait_for_ranking(ann, paths[at])
      expect ann.get("{paths[at]}/ranking").json_at("ranking.0.disruption") == charge
      expect report(division, paths[at], [closed("AB1", 540 - minutes, 545)]).json_at("total")
        == total
    }
  })
}

// This runs many times, with a crash, a power loss or a bad disk at each write in turn.
test "whatever fails during closing, the ranking is the same" {
  set_time_limit(2m)
  with_server(() => {
    division = log_in("division")
    (tender, _) = three_way_tender(division)
    simulate(() => {
      move_clock(1h)
      wait(5s)
    })

    expect becomes_true(2m, () => division.get("{tender}/ranking").body == three_way_ranking)
  })
}

// The next test takes generated steps on two tenders, both on the server and in a plain model.
type Firm = ann | bo | cy
type Lot = Int where 0 <= it <= 1

type Step =
  | offer(Lot, Firm, Plan, is_dear: Bool)
  | withdraw(Lot, Firm)
  | set_approval(Firm, Bool)
  | crash

type Steps = List<Step> where it.size <= 16

// Each plan closes AB1 between these minutes.
table Plan  | from: Int | until: Int | disruption: Money {
  night     | 0         | 120        | 0
  peak      | 420       | 540        | 143.50
  too_short | 0         | 119        | 0
}

data Standing { lot: Lot, firm: Firm, plan: Plan, price: Money }

fn expect_ranking(client: TestClient, tender: Str, offers: [Standing]) {
  best_first = offers.sorted_by(it => (it.price + it.plan.disruption, it.plan.disruption))
  expect ranked_names(client, tender) == best_first.map(it => it.firm.name).join(" ")
  for at, it in best_first {
    shown = client.get("{tender}/ranking/{at + 1}")
    expect shown.text_at("contractor") == it.firm.name
    expect shown.json_at("price") == "{it.price}"
    expect shown.json_at("closures") == json.encode([closed("AB1", it.plan.from, it.plan.until)])
    expect shown.json_at("total") == "{it.price + it.plan.disruption}"
  }
}

test "the ranking has each contractor's last good bid, whatever came before" (steps: Steps) {
  set_time_limit(2m)
  with_server(() => {
    division = log_in("division")
    (lots, clients) =
      ([publish(division), publish(division)], Firm.all.map(it => contractor(division, it.name)))
    var offers = List<Standing>(), is_approved = [true; 3]  // The oldest offer is first.
    for step in steps {
      wait(1s)
      match step {
        :offer(lot, firm, plan, is_dear) => {
          price: Money = if is_dear { 1043.50 } else { 900 }
          status = if not is_approved[Int(firm)] {
            403
          } else if plan is :too_short {
            422
          } else {
            200
          }

          expect bid(clients[Int(firm)], lots[lot], price, [closed("AB1", plan.from, plan.until)])
              .status()
            == status
          if status == 200 {
            offers.retain(it => (it.lot, it.firm) != (lot, firm))
            offers.push(Standing { lot, firm, plan, price })
          }
        }
        :withdraw(lot, firm) => {
          status = if offers.any(it => (it.lot, it.firm) == (lot, firm)) { 204 } else { 404 }
          expect clients[Int(firm)].delete("{lots[lot]}/bid").status() == status
          offers.retain(it => (it.lot, it.firm) != (lot, firm))
        }
        :set_approval(firm, approves) => {
          path = "/contractors/{firm.name}"
          _ = if approves { division.put(path, "") } else { division.delete(path) }
          is_approved[Int(firm)] = approves
        }
        :crash => {
          kill()
          start([])
        }
      }
    }

    move_clock(1h)
    for lot, tender in lots {
      wait_for_ranking(division, tender)
      expect_ranking(division, tender, offers.filter(it => it.lot == lot))
    }
  })
}
