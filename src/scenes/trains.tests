// Which train goes first, and how long each may wait. ../model.tests tries many more timetables.
import server/scenarios { kill, Reply, start }
import ../plans { ClosureTime }
import ../samples { ash_to_birch, at_night, birch_to_ash, closed, in_the_peak, l2_held_for_x1 }
import ../terms { Priority, Train, Wait }
import ./steps {
  amounts, log_in, offer, publish, ranked_names, ranked_tender, report, trial, with_server,
}

with scenarios

// Tries an express on the one open track from Ash to Birch. A local is due over it at 100-130, and
// has to wait for its closure, which ends at 125.
fn try_express(express: Train, closed_from: ClosureTime) -> Reply {
  division = log_in("division")
  closures = [closed("AB2", 0, 240), closed("AB1", closed_from, 125)]
  tried = trial(division, publish(division, samples.terms_with_expresses([express])), closures)
  expect tried.json_at("disruption.delays") == `[{"train":"L1","minutes":25,"charge":512.50}]`
  tried
}

test "an express goes ahead of a train that's waiting for a closure to end" {
  with_server(() => {
    tried = try_express(ash_to_birch("X2", "express", 105, 115), closed_from: 120)
    expect tried.json_at("disruption.charge") == "512.50"
    expect tried.json_at("tracks.AB1")
      == `[{"train":"X2","direction":"outbound","enters":105,"leaves":115},`
        + `{"train":"L1","direction":"outbound","enters":125,"leaves":155}]`
  })
}

test "an express goes ahead only if the waiting train stays a headway behind it" {
  with_server(() => {
    clear = try_express(birch_to_ash("X2", "express", 113, 123), closed_from: 124)
    expect clear.json_at("disruption.charge") == "512.50"

    opposing = try_express(birch_to_ash("X2", "express", 114, 124), closed_from: 124)
    expect opposing.json_at("disruption.charge") == "5512.50"
    expect opposing.json_at("disruption.cancellations")
      == `[{"train":"X2","at":"Birch","charge":5000.00}]`

    same_way = try_express(ash_to_birch("X2", "express", 114, 124), closed_from: 124)
    expect same_way.json_at("disruption.charge") == "512.50"
  })
}

const peak_and_night = [offer("ann", 10_000, in_the_peak), offer("bo", 12_000, at_night)]

test "a local that was ready first is held for an express, in a trial, the ranking and the bill" {
  with_server(() => {
    division = log_in("division")
    tender =
      ranked_tender(division, peak_and_night, samples.terms_with_slow_local(express_priority: 1))
    expect trial(division, tender, in_the_peak).json_at("tracks.AB2")
      == `[{"train":"X1","direction":"outbound","enters":480,"leaves":490},`
        + `{"train":"L2","direction":"inbound","enters":492,"leaves":522}]`

    expect ranked_names(division, tender) == "ann bo"
    expect division.get("{tender}/ranking/1").json_at("disruption") == l2_held_for_x1
    expect division.get("{tender}/ranking/1").json_at("total") == "10266.50"
    expect division.get("{tender}/ranking/2").json_at("total") == "12000.00"

    // The express still goes first when it's late.
    bill = report(division, tender, [closed("AB1", 420, 540), closed("AB2", 475, 485)])
    expect bill.json_at("disruption.delays")
      == `[{"train":"X1","minutes":5,"charge":500.00},{"train":"L2","minutes":18,"charge":369.00}]`
    expect amounts(bill) == "100.00 + 602.50 = 702.50"
  })
}

test "classes of equal priority are first come, first served" {
  with_server(() => {
    var terms = samples.terms_with_slow_local()
    priorities: List<(Priority?, Priority?)> = [(none, none), (4, 4), (0, none)]
    (express, local) = priorities[each(0..3)]
    terms.charges["express"].priority = express
    terms.charges["local"].priority = local

    division = log_in("division")
    tender = ranked_tender(division, peak_and_night, terms)
    expect ranked_names(division, tender) == "bo ann"
    expect division.get("{tender}/ranking/2").json_at("disruption")
      == `{"delays":[],"cancellations":[{"train":"X1","at":"Ash","charge":5000.00}],`
        + `"charge":5000.00}`
  })
}

test "any class may be put first, and the terms show each priority that was given" {
  with_server(() => {
    var terms = samples.terms()
    terms.charges["local"].priority = 1
    terms.charges["express"].priority = 0
    division = log_in("division")
    tender = publish(division, terms)
    kill()
    start([])

    expect trial(division, tender, in_the_peak).json_at("disruption")
      == `{"delays":[{"train":"X1","minutes":22,"charge":2200.00}],`
        + `"cancellations":[],"charge":2200.00}`
    expect division.get("{tender}/terms").json_at("charges")
      == `{"express":{"per_minute":100.00,"cancellation":5000.00,"priority":0},`
        + `"local":{"per_minute":20.50,"cancellation":1000.00,"priority":1}}`
  })
}

test "a class may wait for longer than the tender's other trains" {
  with_server(() => {
    division = log_in("division")
    var terms = samples.terms()
    terms.charges["local"].longest_wait = 48
    tender = publish(division, terms)
    expect trial(division, tender, [closed("AB1", 420, 525), closed("AB2", 420, 525)])
        .json_at("disruption")
      == `{"delays":[{"train":"L2","minutes":40,"charge":820.00}],`
        + `"cancellations":[{"train":"X1","at":"Ash","charge":5000.00}],"charge":5820.00}`
  })
}

test "a train that's held for a higher one is canceled past its class's own wait" {
  with_server(() => {
    division = log_in("division")
    canceled = `{"delays":[],"cancellations":[{"train":"L2","at":"Birch","charge":1000.00}],`
      + `"charge":1000.00}`
    for longest_wait in [13, 12, 0] {
      var terms = samples.terms_with_slow_local(express_priority: 1)
      terms.charges["local"].longest_wait = Wait(longest_wait)
      expect trial(division, publish(division, terms), in_the_peak).json_at("disruption")
        == if longest_wait == 13 { l2_held_for_x1 } else { canceled }
    }
  })
}
