// Reporting what was really closed, and billing the winner.
import json
import server/scenarios { move_clock, wait }
import ../plans { Closure, overlap }
import ../samples { at_night, closed, in_the_peak, no_closures, no_disruption }
import ../terms { Name }
import ./steps {
  amounts, bid, close, contractor, log_in, offer, publish, ranked_names, ranked_tender, report,
  span, three_way_ranking, three_way_tender, trial, wait_for_ranking, with_server,
}

with scenarios

test "the winner is billed for its overruns, and a new report replaces the bill" {
  with_server(() => {
    division = log_in("division")
    (tender, clients) = three_way_tender(division)
    (ann, bo) = (clients[0], clients[1])
    close(division, tender)
    expect bo.get("{tender}/bill").status() == 404

    // Bo planned to be done at 120, and ran on into the peak.
    wait(1h)
    for _ in 0..2 {
      expect report(division, tender, [closed("AB1", 0, 495)]).status() == 200
    }

    bill = bo.get("{tender}/bill")
    expect bill.text_at("contractor") == "bo"
    expect bill.text_at("reported_at").starts_with("2027-03-01T11:0")
    expect bill.json_at("closures") == `[{"track":"AB1","from":0,"until":495}]`
    expect bill.json_at("overruns") == `[{"track":"AB1","from":120,"until":495}]`
    expect bill.json_at("fee") == "3750.00" and bill.json_at("extra_disruption") == "143.50"
    expect bill.json_at("total") == "3893.50"
    expect division.get("{tender}/bill").body == bill.body
    expect ann.get("{tender}/bill").status() == 404

    expect report(division, tender, at_night).json_at("total") == "0.00"
    expect bo.get("{tender}/bill").json_at("total") == "0.00"
    expect bo.get("{tender}/ranking").body == three_way_ranking
  })
}

test "one closure can overrun before, between and after the planned ones, and a report may be empty" {
  with_server(() => {
    division = log_in("division")
    plan = [closed("AB1", 0, 60), closed("AB1", 100, 160)]
    tender = ranked_tender(division, [offer("ann", 900, plan)])
    bill = report(division, tender, [closed("AB1", -10, 200)])
    expect bill.json_at("overruns")
      == json.encode([closed("AB1", -10, 0), closed("AB1", 60, 100), closed("AB1", 160, 200)])
    expect amounts(bill) == "900.00 + 0.00 = 900.00"

    expect report(division, tender, no_closures).status() == 200
    replaced = division.get("{tender}/bill")
    expect replaced.json_at("overruns") == "[]" and amounts(replaced) == "0.00 + 0.00 = 0.00"
  })
}

test "a report needs the division, a winner, and closures that could have happened" {
  with_server(() => {
    division = log_in("division")
    (empty, (tender, clients)) = (publish(division), three_way_tender(division))
    expect report(division, tender, at_night).text_at("error") == "not_ranked"
    close(division, tender)
    expect report(division, empty, at_night).text_at("error") == "no_winner"
    expect report(clients[1], tender, at_night).status() == 403
    expect report(division, tender, at_night[..] + at_night).status() == 422
    expect report(division, tender, [closed("XY1", 0, 9)]).status() == 422

    // An overrun may go on after the window has ended.
    expect report(division, tender, [closed("AB1", 1440, 1441)]).json_at("total") == "10.00"
  })
}

test "a winner isn't billed again for the disruption that it was ranked on" {
  with_server(() => {
    division = log_in("division")
    tender = ranked_tender(division, [offer("ann", 900, in_the_peak)])
    expect report(division, tender, in_the_peak).json_at("total") == "0.00"
    expect report(division, tender, [closed("AB1", 420, 545)]).json_at("total") == "50.00"

    // With both tracks closed until 490, X1 is 10 minutes late and L2 is 17.
    bill = report(division, tender, [closed("AB1", 420, 540), closed("AB2", 480, 490)])
    expect bill.json_at("disruption.charge") == "1348.50"
    expect bill.json_at("planned_disruption") == "143.50"
    expect bill.json_at("extra_disruption") == "1205.00" and bill.json_at("total") == "1305.00"
  })
}

test "a winner who switches tracks isn't billed for canceling trains that ran" {
  with_server(() => {
    division = log_in("division")
    tender = ranked_tender(division, [offer("ann", 900, in_the_peak)])
    bill = report(division, tender, [closed("AB1", 420, 450), closed("AB2", 450, 540)])
    expect amounts(bill) == "900.00 + 0.00 = 900.00"
    expect bill.json_at("planned_disruption") == "143.50"
    expect bill.json_at("disruption")
      == `{"delays":[{"train":"L2","minutes":7,"charge":143.50}],`
        + `"cancellations":[],"charge":143.50}`
  })
}

test "a winner who overruns pays for what the trains suffered beyond its plan" {
  with_server(() => {
    division = log_in("division")
    actual = [closed("AB1", 420, 450), closed("AB1", 470, 497), closed("AB2", 470, 497)]
    tender = ranked_tender(division, [offer("ann", 900, in_the_peak)])
    bill = report(division, tender, actual)
    expect amounts(bill) == "270.00 + 1802.50 = 2072.50"
    expect bill.json_at("overruns") == json.encode([closed("AB2", 470, 497)])
    expect bill.json_at("disruption")
      == `{"delays":[{"train":"X1","minutes":17,"charge":1700.00},`
        + `{"train":"L2","minutes":12,"charge":246.00}],"cancellations":[],"charge":1946.00}`
  })
}

test "a bill lists no train if none was held, and that saving doesn't reduce the fee" {
  with_server(() => {
    division = log_in("division")
    tender = ranked_tender(division, [offer("ann", 900, in_the_peak)])
    moved = report(division, tender, at_night)
    expect moved.json_at("disruption") == no_disruption
    expect amounts(moved) == "1200.00 + 0.00 = 1200.00"

    early = report(division, tender, [closed("AB1", 420, 450)])
    expect early.json_at("disruption") == no_disruption and early.json_at("overruns") == "[]"
    expect amounts(early) == "0.00 + 0.00 = 0.00"
  })
}

const just_the_work = [closed("AB1", 420, 540), closed("AB2", 420, 430)]

// Bo's price is 1,500 above Ann's, and he wins by a third closure, which cancels L1.
const won_by_closing_more = [
  offer("ann", 10_000, just_the_work),
  offer("bo", 11_500, just_the_work[..] + [closed("AB2", 491, 511)]),
]

test "a winner pays for the disruption of leaving out the closure that it won by" {
  with_server(() => {
    division = log_in("division")
    tender =
      ranked_tender(division, won_by_closing_more, samples.terms_where_closing_more_is_cheaper())
    expect division.get("{tender}/ranking").body
      == `{"winner":"bo","ranking":[`
        + `{"rank":1,"contractor":"bo","price":11500.00,"disruption":1000.00,"total":12500.00},`
        + `{"rank":2,"contractor":"ann","price":10000.00,"disruption":2600.00,"total":12600.00}]}`

    bill = report(division, tender, just_the_work)
    expect bill.json_at("overruns") == "[]" and bill.json_at("planned_disruption") == "1000.00"
    expect bill.json_at("disruption")
      == `{"delays":[{"train":"X2","minutes":26,"charge":2600.00}],`
        + `"cancellations":[],"charge":2600.00}`
    expect amounts(bill) == "0.00 + 1600.00 = 1600.00"
  })
}

test "a winner pays nothing for its planned minutes, however they're listed, or for a saving" {
  with_server(() => {
    division = log_in("division")
    tender =
      ranked_tender(division, won_by_closing_more, samples.terms_where_closing_more_is_cheaper())
    thirds: List<List<Closure>> = [
      [closed("AB2", 491, 511)],
      [closed("AB2", 491, 500), closed("AB2", 500, 511)],
    ]
    for third in thirds {
      bill = report(division, tender, just_the_work[..] + third)
      expect bill.text_at("disruption.cancellations.0.train") == "L1"
      expect amounts(bill) == "0.00 + 0.00 = 0.00"
    }

    expect amounts(report(division, tender, just_the_work[..] + [closed("AB2", 0, 1)]))
      == "10.00 + 1600.00 = 1610.00"

    early = report(division, tender, [closed("AB1", 420, 450)])
    expect early.json_at("disruption") == no_disruption and amounts(early) == "0.00 + 0.00 = 0.00"
  })
}

test "tenders on one line are each judged and billed alone, though together they block it" {
  with_server(() => {
    division = log_in("division")
    lots = [("ann", "AB1"), ("bo", "AB2")].map(((name, track)) => {
      var terms = samples.terms()
      terms.work[0].track = Name(track)
      (tender, plan) = (publish(division, terms), [closed(Name(track), 420, 540)])
      expect bid(contractor(division, name), tender, 900, plan).status() == 200
      (name, tender, plan)
    })

    move_clock(1h)
    for (name, tender, plan) in lots {
      wait_for_ranking(division, tender)
      expect ranked_names(division, tender) == name
      expect division.get("{tender}/ranking").json_at("ranking.0.disruption") == "143.50"
      expect report(division, tender, plan).json_at("total") == "0.00"
    }

    // Whatever is reported is taken for the winner's own doing.
    both = [closed("AB1", 420, 540), closed("AB2", 420, 540)]
    expect report(division, lots[0].1, both).json_at("total") == "7056.50"
  })
}

test "an overrun is billed before the first minute of the terms, and after the last" {
  with_server(() => {
    division = log_in("division")
    plan = [closed("AB1", 0, 60), closed("AB1", 526_980, 527_040)]
    tender = ranked_tender(division, [offer("ann", 900, plan)], samples.terms_for_a_year())
    (actual, total) =
      each((span("AB1", -30, 60), "300.00"), (span("AB1", 526_980, 527_045), "50.00"))
    bill = report(division, tender, [actual])
    expect bill.status() == 200 and bill.json_at("total") == total
  })
}

test "a winner whose plan has 1,000 closures is billed for one more" {
  with_server(() => {
    division = log_in("division")
    plan = List.filled_by(1000, i => closed("AB1", 1000 + 100 * i, 1060 + 100 * i))
    tender = ranked_tender(division, [offer("ann", 900, plan)], samples.terms_for_a_year())
    bill = report(division, tender, plan + [closed("AB2", 0, 7)])
    expect bill.status() == 200 and bill.json_at("total") == "70.00"
  })
}

type Start = Int where 0 <= it <= 527_040 - 120
type Slip = Int where 0 <= it <= 527_040
type Unplanned = Int where 0 <= it <= 1999

test "wherever a plan lies, each minute that its winner strays from it is billed" (
  starts: Start,
  early: Slip,
  late: Slip,
  unplanned: Unplanned,
) {
  set_time_limit(2m)
  with_server(() => {
    division = log_in("division")
    plan = [closed("AB1", starts, starts + 120)]
    tender = ranked_tender(division, [offer("ann", 900, plan)], samples.terms_for_a_year())
    actual = List.filled_by(unplanned, i => span("BC1", starts + 2 * i, starts + 2 * i + 1))
      + [span("AB1", starts - early, starts + 120 + late)]
    bill = report(division, tender, actual)
    expect bill.status() == 200
    expect bill.json_at("fee") == "{10 * (early + late + unplanned)}.00"

    // The same closures can be tried, to see what they did to the trains.
    expect trial(division, tender, actual).status() == 200
  })
}

// A closure of one of the sample's four tracks, around the time that its trains run.
type SampleTrack = Int where 0 <= it <= 3
type NearThePeak = Int where 440 <= it <= 520
type AnHourOrLess = Int where 1 <= it <= 60
type PeakClosures = List<(SampleTrack, NearThePeak, AnHourOrLess)> where it.size <= 6

test "a bill lists just what a trial of the reported closures shows" (
  plan_ends: NearThePeak,
  drawn: PeakClosures,
) {
  set_time_limit(2m)
  var actual = List<Closure>()
  for (track, from, minutes) in drawn {
    closure = closed(["AB1", "AB2", "BC1", "BC2"][track], from, from + minutes)
    if not actual.any(it => overlap(it, closure)) { actual.push(closure) }
  }

  with_server(() => {
    division = log_in("division")
    plan = [closed("AB1", plan_ends - 120, plan_ends)]
    tender = ranked_tender(division, [offer("ann", 900, plan)])
    expect report(division, tender, actual).json_at("disruption")
      == trial(division, tender, actual).json_at("disruption")
  })
}
