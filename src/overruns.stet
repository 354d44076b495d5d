// What the winner owes for straying from its plan.
import ./disruption { Disruption }
import ./money { Money }
import ./plans { Closure, overlap }
import ./terms { Minute, Terms }
import ./running

pub data Bill {
  overruns: List<Closure>,
  fee: Money,
  disruption: Disruption,  // what the reported closures caused
  extra_disruption: Money,
}

pub fn Bill.total(self) -> Money { @fee + @extra_disruption }

spec fn is_within(part: Closure, whole: Closure) -> Bool {
  part.track == whole.track and whole.from <= part.from and part.until <= whole.until
}

spec fn is_clear_of(part: Closure, others: [Closure]) -> Bool {
  every other in others {
    other.track != part.track or other.until <= part.from or part.until <= other.from
  }
}

spec fn covers(closure: Closure, track: Str, minute: Int) -> Bool {
  closure.track == track and closure.from <= minute < closure.until
}

// How many of the closures have this track closed in this minute.
spec fn times_closed(closures: [Closure], track: Str, minute: Int) -> Int {
  closures.count(it => covers(it, track, minute))
}

// The same, but a minute doesn't count if any of `others` has the track closed in it.
spec fn times_closed_outside(
  closures: [Closure],
  others: [Closure],
  track: Str,
  minute: Int,
) -> Int {
  if times_closed(others, track, minute) > 0 { 0 } else { times_closed(closures, track, minute) }
}

// Whether `parts` is what's left of `closures` once `others` are cut out. Each part comes from one
// closure, and no minute is lost or added.
spec fn are_parts_outside(parts: [Closure], closures: [Closure], others: [Closure]) -> Bool {
  are_cut_out = every part in parts {
    is_clear_of(part, others) and any closure in closures { is_within(part, closure) }
  }

  are_cut_out and every track: Text {
    every minute: Int {
      times_closed(parts, track, minute) == times_closed_outside(closures, others, track, minute)
    }
  }
}

// Whether each track was closed for just the planned minutes, however they're split into closures.
spec fn keeps_to(plan: [Closure], actual: [Closure]) -> Bool {
  every track: Text {
    every minute: Int {
      (times_closed(plan, track, minute) > 0) == (times_closed(actual, track, minute) > 0)
    }
  }
}

// Bills a winner whose `plan` was judged to cause `planned`, and who really closed `actual`.
pub fn bill_for(terms: Terms, plan: [Closure], planned: Disruption, actual: [Closure]) -> Bill {
  // The overruns are the reported minutes that weren't planned. `check_closures` lets no minute be
  // reported twice, so each is charged once.
  claim are_parts_outside(result.overruns, actual, plan)
  claim result.fee == terms.overrun_fee * result.overruns.sum(it => it.until - it.from)

  // The bill lists what the reported closures do to the trains, whatever the plan was.
  claim result.disruption == Disruption.of(terms, running.run_trains(terms, actual).outcomes)

  // A winner that keeps to its plan pays nothing. Any other pays the fee, and for what the trains
  // suffered beyond what it was ranked on.
  claim result.extra_disruption
    == if keeps_to(plan, actual) { 0 } else { max(result.disruption.charge - planned.charge, 0) }
  claim result.total()
    == if keeps_to(plan, actual) { 0 } else { result.fee + result.extra_disruption }

  // Whatever the rule above, the division never pays.
  claim result.total() >= 0

  overruns = parts_outside(actual, plan)
  disruption = Disruption.caused_by(terms, actual)

  // Leaving a planned minute open isn't an overrun, but it can put the trains in a dearer order.
  kept_to_plan = overruns.is_empty() and parts_outside(plan, actual).is_empty()
  extra_disruption = if kept_to_plan { 0 } else { max(disruption.charge - planned.charge, 0) }

  fee = terms.overrun_fee * overruns.sum(it => it.minutes())
  Bill { overruns, fee, disruption, extra_disruption }
}

// The parts of `closures` in which none of `others` has the same track closed.
fn parts_outside(closures: [Closure], others: [Closure]) -> List<Closure> {
  claim are_parts_outside(result, closures, others)
  claim result.is_empty() == every track: Text {
    every minute: Int { times_closed_outside(closures, others, track, minute) == 0 }
  }

  var parts = List<Closure>()
  for closure in closures { parts.append(parts_of_one_outside(closure, others)) }

  // Any part at all has a minute that the others leave open.
  prove if parts.first() is some(part) { times_closed(parts, part.track, part.from) > 0 }
  parts
}

fn parts_of_one_outside(closure: Closure, others: [Closure]) -> List<Closure> {
  claim are_parts_outside(result, [closure], others)

  var parts = List<Closure>(), from = closure.from
  cuts = others.filter(it => overlap(it, closure)).sorted_by(it => it.from)
  for at, cut in cuts {
    invariant closure.from <= from and every i in 0..at { cuts[i].until <= from }
    invariant every track: Text {
      every minute: Int {
        times_closed(parts, track, minute)
          == if minute < from { times_closed_outside([closure], others, track, minute) } else { 0 }
      }
    }

    if from < cut.from { parts.push(Closure { ..closure, from, until: cut.from }) }
    from = max(from, cut.until)
  }

  if from < closure.until { parts.push(Closure { ..closure, from }) }
  parts
}
