// Starting on the data of an earlier build, which had other rules.
import server/members
import server/rules
import server/saved_state
import server/scenarios { kill, move_clock, start, TestClient, wait }
import ../access
import ../main
import ../disruption { Disruption }
import ../money { Money }
import ../ranking { rank, Score }
import ../samples { ash_to_birch, closed, on_the_second_day }
import ../state { Bid, database, Tender }
import ../terms { Job, Terms }
import ./steps {
  amounts, bid, close, contractor, first_settings, log_in, placing, publish, ranked_names, report,
  trial, wait_for_ranking,
}

with scenarios

fn publish_long_window() {
  with saved_state.Store = database.open() {
    members.add_admin_from_env_with("DIVISION_NAME", "DIVISION_PASSWORD", database, (draft, _) => {
      draft.state.tenders.insert("long", Tender { title: "Rails", closes_at: draft.tx.now + 1h })
      draft.state.terms.insert("long", samples.terms_until(2880))
    })
  }
}

// Starts the server on the data of an earlier build, which published a window of two days.
fn main_with_long_window() -> u8 {
  publish_long_window() catch e { panic("the earlier build failed: {e}") }
  main.main()
}

test "a tender that was published with a longer window is still bid on, ranked and billed" {
  scenarios.run(main_with_long_window, settings: first_settings, () => {
    (division, tender) = (log_in("division"), "/tenders/long")
    expect bid(contractor(division, "ann"), tender, 900, on_the_second_day).status() == 200
    close(division, tender)
    expect ranked_names(division, tender) == "ann"
    expect placing(trial(division, tender, on_the_second_day, price: 800)) == "800.00 1"
    expect report(division, tender, on_the_second_day).json_at("total") == "0.00"
  })
}

// The plan below holds L1 for 512.50. An earlier build also canceled X2 behind it, for 5,512.50.
fn terms_with_overtaking() -> Terms {
  Terms {
    ..samples.terms_with_expresses([ash_to_birch("X2", "express", 105, 115)]),
    work: [
      Job { track: "AB1", minutes: 5, shortest_closure: 5 },
      Job { track: "AB2", minutes: 240, shortest_closure: 60 },
    ],
  }
}

const overtaking_plan = [closed("AB1", 120, 125), closed("AB2", 0, 240)]

// Takes each tender through this many steps: one to judge each bid, and one more to rank them.
fn judge_as_earlier_build(steps: Size) {
  charged = Disruption.of(terms_with_overtaking(), [:arrived(25), :canceled("Ash")])
  with saved_state.Store = database.open() {
    for (id, tender) in database.state().tenders.all().to_list() {
      keys = database.state().bids.all().under(id).keys()
      database.change(rules.no_caller(), (state, _) => {
        for key in keys.first_items(steps) { state.disruptions.insert(key, charged) }
        state.tenders.put(id, Tender { ..tender, stage: :judging(min(steps, keys.size)) })
      })

      if steps <= keys.size { continue }
      database.change(rules.no_caller(), (state, _) => {
        scores = keys.map(((_, bidder)) => {
          Bid { contractor, price, sealed_at, .. } =
            access.opened_bid(state, id, bidder) else panic("the bids are open")
          Score { bidder, contractor, price, disruption: charged.charge, sealed_at }
        })

        state.tenders.put(id, Tender { ..tender, stage: :ranked(rank(scores)) })
      })
    }
  }
}

fn earlier_build(name: Str) -> u8 {
  steps = name.to_int() else panic("its name is a number")
  judge_as_earlier_build(Size(steps)) catch _ { return 1 }
  0
}

// That build is a second program here, whose name is the number of steps that it takes.
fn with_earlier_build(scene: fn()) {
  scenarios.run(main.main, settings: first_settings, other_programs: earlier_build, scene)
}

// Each firm bids the same plan, and 100 more than the one before it.
fn tender_of_equal_plans(division: TestClient, firms: [TestClient]) -> Text {
  tender = publish(division, terms_with_overtaking())
  for at, firm in firms {
    expect bid(firm, tender, Money(10_000) + Money(100) * at, overtaking_plan).status() == 200
  }

  tender
}

// Stops the server, and has the earlier build begin the closing.
fn leave_to_earlier_build(steps: Size) {
  kill()
  move_clock(1h)
  expect scenarios.run_command("", program: "{steps}").exit_code == 0
}

fn expect_all_charged(client: TestClient, tender: Str, bids: Size, charge: Str) {
  wait_for_ranking(client, tender)
  expect ranked_names(client, tender) == List.filled_by(bids, at => "firm{at}").join(" ")
  for at in 0..bids {
    expect client.get("{tender}/ranking").json_at("ranking.{at}.disruption") == charge
    expect client.get("{tender}/ranking/{at + 1}").json_at("disruption.charge") == charge
  }
}

test "the lowest of twelve bids with one plan wins, though an earlier build judged some" {
  with_earlier_build(() => {
    division = log_in("division")
    firms = List.filled_by(12, at => contractor(division, "firm{at}"))
    tender = tender_of_equal_plans(division, firms)
    leave_to_earlier_build(steps: 11)
    start([])
    expect_all_charged(division, tender, 12, "512.50")
    expect division.get("{tender}/ranking/1").json_at("total") == "10512.50"
  })
}

test "a winner that an earlier build ranked on too little pays nothing for just its plan" {
  with_earlier_build(() => {
    division = log_in("division")
    var terms = terms_with_overtaking()
    terms.charges["local"].per_minute = 300
    terms.charges["local"].cancellation = 9000
    tender = publish(division, terms)
    expect bid(contractor(division, "ann"), tender, 900, overtaking_plan).status() == 200
    leave_to_earlier_build(steps: 2)
    start([])

    bill = report(division, tender, overtaking_plan)
    expect bill.json_at("planned_disruption") == "5512.50"
    expect bill.json_at("disruption.charge") == "7500.00" and bill.json_at("total") == "0.00"
    expect amounts(report(division, tender, [overtaking_plan[0], closed("AB2", 0, 239)]))
      == "0.00 + 1987.50 = 1987.50"
  })
}

type BidCount = Int where 0 <= it <= 3
type StepCount = Int where 0 <= it <= 4

test "wherever an upgrade finds each tender, its bids are all charged by the build that ranks it" (
  bid_counts: [BidCount; 3],
  steps: StepCount,
) {
  set_time_limit(2m)
  with_earlier_build(() => {
    division = log_in("division")
    firms = List.filled_by(3, at => contractor(division, "firm{at}"))
    lots = bid_counts.map(count => (tender_of_equal_plans(division, firms[..count]), count))
    leave_to_earlier_build(steps)
    start([])
    for (tender, count) in lots {
      expect_all_charged(division, tender, count, if steps > count { "5512.50" } else { "512.50" })
    }
  })
}

test "whatever fails after an upgrade, no bid keeps the earlier build's charge" {
  set_time_limit(2m)
  with_earlier_build(() => {
    division = log_in("division")
    firms = List.filled_by(3, at => contractor(division, "firm{at}"))
    tender = tender_of_equal_plans(division, firms)
    leave_to_earlier_build(steps: 2)
    simulate(() => {
      start([])
      wait(5s)
    })

    expect_all_charged(division, tender, 3, "512.50")
  })
}
