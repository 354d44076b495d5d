// What the winner owes for straying from its plan.
import ./disruption { Disruption }
import ./money { Money }
import ./plans { Closure, overlap }
import ./terms { Minute, Terms }
import ./running

pub data Bill {
  overruns: List<Closure>,
  fee: Money,
  disruption: Disruption,  // what the reported closures caused
  extra_disruption: Money,
}

pub fn Bill.total(self) -> Money { @fee + @extra_disruption }

spec fn is_within(part: Closure, whole: Closure) -> Bool {
  part.track == whole.track and whole.from <= part.from and part.until <= whole.until
}

spec fn is_unbooked(part: Closure, plan: [Closure]) -> Bool {
  every booked in plan {
    booked.track != part.track or booked.until <= part.from or part.until <= booked.from
  }
}

spec fn covers(closure: Closure, track: Str, minute: Int) -> Bool {
  closure.track == track and closure.from <= minute < closure.until
}

// How many of the closures have this track closed in this minute.
spec fn times_closed(closures: [Closure], track: Str, minute: Int) -> Int {
  closures.count(it => covers(it, track, minute))
}

// Whether each track was closed for just the planned minutes, however they're split into closures.
spec fn keeps_to(plan: [Closure], actual: [Closure]) -> Bool {
  every track: Text {
    every minute: Int {
      (times_closed(plan, track, minute) > 0) == (times_closed(actual, track, minute) > 0)
    }
  }
}

// Bills a winner whose `plan` was judged to cause `planned`, and who really closed `actual`.
pub fn bill_for(terms: Terms, plan: [Closure], planned: Disruption, actual: [Closure]) -> Bill {
  // No minute is billed that the plan booked, or that wasn't reported.
  claim every overrun in result.overruns {
    is_unbooked(overrun, plan) and any closure in actual { is_within(overrun, closure) }
  }

  // Every other minute is billed as often as it was reported, which `check_closures` limits to
  // once.
  claim every track: Text {
    every minute: Int {
      times_closed(result.overruns, track, minute)
        == if times_closed(plan, track, minute) > 0 {
          0
        } else {
          times_closed(actual, track, minute)
        }
    }
  }

  // The bill lists what the reported closures do to the trains, whatever the plan was.
  claim result.disruption == Disruption.of(terms, running.run_trains(terms, actual).outcomes)

  claim result.fee == terms.overrun_fee * result.overruns.sum(it => it.until - it.from)
  claim result.extra_disruption
    == if keeps_to(plan, actual) { 0 } else { max(result.disruption.charge - planned.charge, 0) }

  claim if not keeps_to(plan, actual) {
    result.total() == result.fee + max(result.disruption.charge - planned.charge, 0)
  }

  // A winner that strays from its plan answers for all that the trains suffer, in its ranking or
  // on its bill.
  claim keeps_to(plan, actual) or planned.charge + result.total() >= result.disruption.charge

  // A saving never reduces the fee, and nobody pays for more than the trains suffered.
  claim result.total() >= result.fee
  claim if planned.charge >= 0 { result.total() <= result.fee + result.disruption.charge }

  // The division never pays, and nor does a winner that closes just what it planned.
  claim result.total() >= 0
  claim if keeps_to(plan, actual) { result.total() == 0 }

  overruns = parts_outside(actual, plan)
  disruption = Disruption.caused_by(terms, actual)

  // Leaving a planned minute open isn't an overrun, but it can put the trains in a dearer order.
  kept_to_plan = overruns.is_empty() and parts_outside(plan, actual).is_empty()
  extra_disruption = if kept_to_plan { 0 } else { max(disruption.charge - planned.charge, 0) }

  fee = terms.overrun_fee * overruns.sum(it => it.minutes())
  Bill { overruns, fee, disruption, extra_disruption }
}

// The parts of `closures` in which none of `others` has the same track closed.
fn parts_outside(closures: [Closure], others: [Closure]) -> List<Closure> {
  claim every part in result {
    is_unbooked(part, others) and any closure in closures { is_within(part, closure) }
  }

  claim every track: Text {
    every minute: Int {
      times_closed(result, track, minute)
        == if times_closed(others, track, minute) > 0 {
          0
        } else {
          times_closed(closures, track, minute)
        }
    }
  }

  claim result.is_empty() == every track: Text {
    every minute: Int {
      times_closed(closures, track, minute) == 0 or times_closed(others, track, minute) > 0
    }
  }

  var parts = List<Closure>()
  for closure in closures { parts.append(unbooked_parts(closure, others)) }

  // Any part at all has a minute that the others leave open.
  prove if parts.first() is some(part) { times_closed(parts, part.track, part.from) > 0 }
  parts
}

fn unbooked_parts(closure: Closure, plan: [Closure]) -> List<Closure> {
  claim every part in result { is_within(part, closure) and is_unbooked(part, plan) }
  claim every track: Text {
    every minute: Int {
      times_closed(result, track, minute)
        == if covers(closure, track, minute) and times_closed(plan, track, minute) == 0 {
          1
        } else {
          0
        }
    }
  }

  var parts = List<Closure>(), from = closure.from
  bookings = plan.filter(it => overlap(it, closure)).sorted_by(it => it.from)
  for at, booked in bookings {
    invariant closure.from <= from and every i in 0..at { bookings[i].until <= from }
    invariant every track: Text {
      every minute: Int {
        times_closed(parts, track, minute)
          == if covers(closure, track, minute)
              and minute < from
              and times_closed(plan, track, minute) == 0 {
                1
              } else {
                0
              }
      }
    }

    if from < booked.from { parts.push(Closure { ..closure, from, until: booked.from }) }
    from = max(from, booked.until)
  }

  if from < closure.until { parts.push(Closure { ..closure, from }) }
  parts
}
