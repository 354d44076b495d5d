// These tests run the real server on a simulated network, disk and clock, which starts at 09:00 on
// 2027-03-01.
import server/access_test { Customer }
import server/request_search
import server/rules
import server/scenarios { anonymous, as_user, kill, move_clock, start, TestClient, wait }
import server/two_worlds
import ./disruption { Disruption }
import ./money { Money }
import ./ranking { rank, Score }
import ./samples { ash_to_birch, at_night, closed, in_the_peak, on_the_second_day }
import ./scenes/steps {
  amounts, bid, change_password, close, contractor, first_settings, from_now, log_in, placing,
  publish, ranked_names, report, trial, try_terms, wait_for_ranking, with_server,
}
import ./state { Bid, Tender }
import ./terms { Job, Terms }

with scenarios

// This runs in two worlds, and Ann bids in only one. Then the others try every route, and the test
// fails if they're sent anything different.
test "before closing, not even the division can tell that Ann has bid" {
  set_time_limit(5m)
  two_worlds.run(with_server, worlds => {
    division = log_in("division")
    (ann, bo, tender) = (contractor(division, "ann"), contractor(division, "bo"), publish(division))
    _ = bid(bo, tender, 800, in_the_peak)
    _ = worlds.secretly(
      owner: ann,
      outsiders: [bo, division, anonymous()],
      () => bid(ann, tender, 900, at_night),
    )

    for outsider in [bo, division] {
      _ = trial(outsider, tender, at_night)
      _ = trial(outsider, tender, at_night, price: 1000)
      _ = try_terms(outsider, samples.terms(), at_night)
      _ = report(outsider, tender, at_night)
      _ = change_password(outsider, "a wrong guess", "a new password")
    }
  })
}

test "a contractor who lost can't tell that the winner has been billed" {
  set_time_limit(5m)
  two_worlds.run(with_server, worlds => {
    division = log_in("division")
    (ann, bo, tender) = (contractor(division, "ann"), contractor(division, "bo"), publish(division))
    _ = (bid(ann, tender, 900, at_night), bid(bo, tender, 800, at_night))
    close(division, tender)
    _ = worlds.secretly(
      owner: division,
      outsiders: [ann],
      () => report(division, tender, in_the_peak),
    )

    _ = (ann.delete("{tender}/bid"), ann.post("{tender}/cancel", ""))
    _ = change_password(ann, "a wrong guess", "a new password")
  })
}

// Starts the server on the data of an earlier build, which published a window of two days.
fn main_with_long_window() -> u8 {
  publish_long_window() catch e { panic("the earlier build failed: {e}") }
  main()
}

fn publish_long_window() {
  with saved_state.Store = database.open() {
    members.add_admin_from_env_with("DIVISION_NAME", "DIVISION_PASSWORD", database, (draft, _) => {
      draft.state.tenders.insert("long", Tender { title: "Rails", closes_at: draft.tx.now + 1h })
      draft.state.terms.insert("long", samples.terms_until(2880))
    })
  }
}

test "a tender that was published with a longer window is still bid on, ranked and billed" {
  scenarios.run(main_with_long_window, settings: first_settings, () => {
    (division, tender) = (log_in("division"), "/tenders/long")
    expect bid(contractor(division, "ann"), tender, 900, on_the_second_day).status() == 200
    close(division, tender)
    expect ranked_names(division, tender) == "ann"
    expect placing(trial(division, tender, on_the_second_day, price: 800)) == "800.00 1"
    expect report(division, tender, on_the_second_day).json_at("total") == "0.00"
  })
}

// The plan below holds L1 for 512.50. An earlier build also canceled X2 behind it, for 5,512.50.
fn terms_with_overtaking() -> Terms {
  Terms {
    ..samples.terms_with_expresses([ash_to_birch("X2", "express", 105, 115)]),
    work: [
      Job { track: "AB1", minutes: 5, shortest_closure: 5 },
      Job { track: "AB2", minutes: 240, shortest_closure: 60 },
    ],
  }
}

const overtaking_plan = [closed("AB1", 120, 125), closed("AB2", 0, 240)]

// That build is a second program here, whose name is the number of steps that it takes.
fn with_earlier_build(scene: fn()) {
  scenarios.run(main, settings: first_settings, other_programs: earlier_build, scene)
}

fn earlier_build(name: Str) -> u8 {
  steps = name.to_int() else panic("its name is a number")
  judge_as_earlier_build(Size(steps)) catch _ { return 1 }
  0
}

// Takes each tender through this many steps: one to judge each bid, and one more to rank them.
fn judge_as_earlier_build(steps: Size) {
  charged = Disruption.of(terms_with_overtaking(), [:arrived(25), :canceled("Ash")])
  with saved_state.Store = database.open() {
    for (id, tender) in database.state().tenders.all().to_list() {
      keys = database.state().bids.all().under(id).keys()
      database.change(rules.no_caller(), (state, _) => {
        for key in keys.first_items(steps) { state.disruptions.insert(key, charged) }
        state.tenders.put(id, Tender { ..tender, stage: :judging(min(steps, keys.size)) })
      })

      if steps <= keys.size { continue }
      database.change(rules.no_caller(), (state, _) => {
        scores = keys.map(((_, bidder)) => {
          Bid { contractor, price, sealed_at, .. } =
            access.opened_bid(state, id, bidder) else panic("the bids are open")
          Score { bidder, contractor, price, disruption: charged.charge, sealed_at }
        })

        state.tenders.put(id, Tender { ..tender, stage: :ranked(rank(scores)) })
      })
    }
  }
}

// Each firm bids the same plan, and 100 more than the one before it.
fn tender_of_equal_plans(division: TestClient, firms: [TestClient]) -> Text {
  tender = publish(division, terms_with_overtaking())
  for at, firm in firms {
    expect bid(firm, tender, Money(10_000) + Money(100) * at, overtaking_plan).status() == 200
  }

  tender
}

// Stops the server, and has the earlier build begin the closing.
fn leave_to_earlier_build(steps: Size) {
  kill()
  move_clock(1h)
  expect scenarios.run_command("", program: "{steps}").exit_code == 0
}

fn expect_all_charged(client: TestClient, tender: Str, bids: Size, charge: Str) {
  wait_for_ranking(client, tender)
  expect ranked_names(client, tender) == List.filled_by(bids, at => "firm{at}").join(" ")
  for at in 0..bids {
    expect client.get("{tender}/ranking").json_at("ranking.{at}.disruption") == charge
    expect client.get("{tender}/ranking/{at + 1}").json_at("disruption.charge") == charge
  }
}

test "the lowest of twelve bids with one plan wins, though an earlier build judged some" {
  with_earlier_build(() => {
    division = log_in("division")
    firms = List.filled_by(12, at => contractor(division, "firm{at}"))
    tender = tender_of_equal_plans(division, firms)
    leave_to_earlier_build(steps: 11)
    start([])
    expect_all_charged(division, tender, 12, "512.50")
    expect division.get("{tender}/ranking/1").json_at("total") == "10512.50"
  })
}

test "a winner that an earlier build ranked on too little pays nothing for just its plan" {
  with_earlier_build(() => {
    division = log_in("division")
    var terms = terms_with_overtaking()
    terms.charges["local"].per_minute = 300
    terms.charges["local"].cancellation = 9000
    tender = publish(division, terms)
    expect bid(contractor(division, "ann"), tender, 900, overtaking_plan).status() == 200
    leave_to_earlier_build(steps: 2)
    start([])

    bill = report(division, tender, overtaking_plan)
    expect bill.json_at("planned_disruption") == "5512.50"
    expect bill.json_at("disruption.charge") == "7500.00" and bill.json_at("total") == "0.00"
    expect amounts(report(division, tender, [overtaking_plan[0], closed("AB2", 0, 239)]))
      == "0.00 + 1987.50 = 1987.50"
  })
}

type BidCount = Int where 0 <= it <= 3
type StepCount = Int where 0 <= it <= 4

test "wherever an upgrade finds each tender, its bids are all charged by the build that ranks it" (
  bid_counts: [BidCount; 3],
  steps: StepCount,
) {
  set_time_limit(2m)
  with_earlier_build(() => {
    division = log_in("division")
    firms = List.filled_by(3, at => contractor(division, "firm{at}"))
    lots = bid_counts.map(count => (tender_of_equal_plans(division, firms[..count]), count))
    leave_to_earlier_build(steps)
    start([])
    for (tender, count) in lots {
      expect_all_charged(division, tender, count, if steps > count { "5512.50" } else { "512.50" })
    }
  })
}

test "whatever fails after an upgrade, no bid keeps the earlier build's charge" {
  set_time_limit(2m)
  with_earlier_build(() => {
    division = log_in("division")
    firms = List.filled_by(3, at => contractor(division, "firm{at}"))
    tender = tender_of_equal_plans(division, firms)
    leave_to_earlier_build(steps: 2)
    simulate(() => {
      start([])
      wait(5s)
    })

    expect_all_charged(division, tender, 3, "512.50")
  })
}

fn terms_with_every_field() -> Terms {
  var terms = samples.terms()
  for _, edit class in terms.charges {
    class.priority = 1
    class.longest_wait = 40
  }

  terms
}

// A contractor who has won one tender and been billed for it, and has a sealed bid on another. The
// next two tests find each route by themselves, including any that's added later.
fn set_up_customer(name: Str) -> Customer {
  division = log_in("division")
  renewed = change_password(contractor(division, name), "{name} password", "{name} password")
  (client, spare) = (as_user(name).with_login(renewed), log_in(name))
  won = publish(division, terms_with_every_field(), closes_at: from_now(5s))
  open = publish(division, terms_with_every_field(), closes_at: from_now(24h))
  for tender in [won, open] { expect bid(client, tender, 900, at_night).status() == 200 }
  _ = trial(client, open, at_night)
  _ = trial(client, open, at_night, price: 900)
  _ = try_terms(division, terms_with_every_field(), at_night)
  wait_for_ranking(client, won)
  _ = trial(client, won, at_night, price: 900)
  expect report(division, won, in_the_peak).status() == 200

  Customer {
    people: [client],
    staff: [division],
    staff_only: [
      "/contractors/*", "POST /tenders", "POST /trial", "/tenders/:id/cancel",
      "/tenders/:id/actual",
    ],
    leavers: [(spare, spare.new_request("POST", "/logout", ""))],
  }
}

test "each route keeps contractors apart" {
  set_time_limit(5m)
  access_test.run(with_server, set_up_customer, [
    // What's published is for everyone.
    :shared("GET /tenders"),
    :shared("GET /tenders/:id"),
    :shared("GET /tenders/:id/terms"),
    :shared("POST /tenders/:id/trial"),
    :shared("GET /tenders/:id/ranking/*"),
    // Several contractors bid on one tender, and each reaches only its own bid by that id.
    :shared_input("/tenders/:id/bid", "id"),
  ])
}

// This sends thousands of generated requests, and fails if one breaks a rule in state.stet, causes
// a panic or gets a 500.
test "no sequence of requests breaks a rule" (seed: request_search.Seed) {
  set_time_limit(5m)
  request_search.run(with_server, seed, set_up_customer)
}
