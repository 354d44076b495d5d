import ./samples { closed }

fn bill(plan: [Closure], actual: [Closure], terms: Terms = samples.terms()) -> Bill {
  bill_for(terms, plan, Disruption.caused_by(terms, plan), actual)
}

test "a winner who keeps within its plan, and disrupts no more, pays nothing" {
  plan = [closed("AB1", 420, 480), closed("AB1", 480, 540)]
  expect bill(plan, each(plan, [], [closed("AB1", 430, 530)])).total() == 0
}

test "an overrun costs the fee, and whatever it adds to the disruption" {
  plan = [closed("AB1", 360, 480)]
  expect bill(plan, [closed("AB1", 359, 480)]).total() == 10

  late = bill(plan, [closed("AB1", 360, 495)])
  expect late.overruns == [closed("AB1", 480, 495)]
  expect late.fee == 150 and late.extra_disruption == 143.50 and late.total() == 293.50
}

test "the disruption that the bid was ranked on isn't charged again" {
  expect bill([closed("AB1", 420, 540)], [closed("AB1", 420, 545)]).total() == 50
}

test "an early finish offsets the disruption of an overrun elsewhere, but not its fee" {
  plan = [closed("AB1", 420, 540)]
  moved = bill(plan, [closed("BC1", 470, 480), closed("BC2", 470, 480)])
  expect moved.disruption.charge == 205
  expect moved.fee == 200 and moved.extra_disruption == 61.50

  helped = bill(plan, [closed("BC1", 470, 471), closed("BC2", 470, 471)])
  expect helped.disruption.charge == 20.50 and helped.total() == 20
}

test "an overrun that happens to help the trains still costs its fee" {
  // L2 takes the one track at 479, and holds up the express, unless the overrun cancels L2 first.
  terms = samples.terms_with_early_local()
  plan = [closed("AB1", 420, 540)]
  lucky = bill(plan, plan + [closed("BC1", 400, 440), closed("BC2", 400, 440)], terms)
  expect lucky.disruption.charge < Disruption.caused_by(terms, plan).charge
  expect lucky.total() == 800
}

test "with no overrun there is no fee, but what the trains suffer beyond the plan is owed" {
  // The plan would have canceled L2 at Cedar. It runs instead, and holds up the express.
  terms = samples.terms_with_early_local()
  plan = [closed("AB1", 420, 540), closed("BC1", 400, 440), closed("BC2", 400, 440)]
  unlucky = bill(plan, plan[..1], terms)
  expect Disruption.caused_by(terms, plan).charge == 1000 and unlucky.disruption.charge == 2200
  expect unlucky.extra_disruption == 1200 and unlucky.total() == 1200
}

type Small = Int where 0 <= it <= 12

fn closures(spans: [(Bool, Small, Small)]) -> List<Closure> {
  spans.map(
    ((is_first, from, more)) => closed(if is_first { "AB1" } else { "AB2" }, from, from + more + 1)
  )
}

test "each minute outside the plan is charged once" (
  booked: List<(Bool, Small, Small)>,
  used: List<(Bool, Small, Small)>,
) {
  var actual = List<Closure>()
  for closure in closures(used) {
    if not actual.any(it => overlap(it, closure)) { actual.push(closure) }
  }

  plan = closures(booked)
  var minutes = 0
  for closure in actual {
    for minute in closure.from..closure.until {
      if not plan.any(it => it.track == closure.track and it.from <= minute < it.until) {
        minutes += 1
      }
    }
  }

  expect bill(plan, actual).fee == Money(10) * minutes
}

// Closes those tracks of Ash - Birch that are marked, for five minutes at a time from 480.
fn marked(slots: [(Bool, Bool); 3]) -> List<Closure> {
  var found = List<Closure>()
  for at, (first, second) in slots {
    if first { found.push(closed("AB1", 480 + 5 * at, 485 + 5 * at)) }
    if second { found.push(closed("AB2", 480 + 5 * at, 485 + 5 * at)) }
  }

  found
}

// Ranking the plan on nothing stands for an earlier build, which ran its trains another way.
test "only a winner that closes just its planned minutes is spared the extra disruption" (
  booked: [(Bool, Bool); 3],
  used: [(Bool, Bool); 3],
) {
  terms = samples.terms()
  (plan, ranked_on) = (marked(booked), Disruption.caused_by(terms, []))
  by_minute = marked(used).flat_map(it => {
    List.filled_by(5, i => closed(it.track, it.from + i, it.from + i + 1))
  })

  expect bill_for(terms, marked(used), ranked_on, by_minute.reversed()).total() == 0
  expect bill_for(terms, plan, ranked_on, by_minute).extra_disruption
    == if booked == used { 0 } else { Disruption.caused_by(terms, by_minute).charge }
}

test "finishing a minute early can cost" {
  // The plan cancels L1 and holds X2, for 4,000. L1 now runs, and X2 is canceled, for 5,615.
  plan = [closed("AB1", 420, 540), closed("AB2", 470, 511)]
  early = [closed("AB1", 420, 540), closed("AB2", 470, 510)]
  expect bill(plan, early, samples.terms_where_closing_more_is_cheaper()).total() == 1615
}
