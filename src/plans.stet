// A contractor's plan: which tracks it will close, and when.
part proofs/plans

import json { Json }
import ./terms { flaw, Job, max_closures, Name, Terms, year }

// A plan has to keep to its window, but what really happens may begin sooner or end later.
pub type ClosureTime = Int where -year <= it <= 2 * year

// Trains may use the track up to `from`, and again at `until`.
pub data Closure { track: Name, from: ClosureTime, until: ClosureTime }
  where from < until, "must end after it begins"

pub Closure is Json

pub type Closures = List<Closure> where it.size <= max_closures

// A report's or a trial's closures, which needn't pass as a plan. There's room for the whole of the
// largest plan, and as many closures again that weren't planned.
pub type AnyClosures = List<Closure> where it.size <= 2 * max_closures

pub fn Closure.minutes(self) -> Int { @until - @from }

// Whether some track is booked twice for the same minute, which would count as work twice.
pub spec fn books_twice(closures: [Closure]) -> Bool {
  any i in 0..closures.size {
    any j in 0..i {
      closures[i].track == closures[j].track
        and max(closures[i].from, closures[j].from) < min(closures[i].until, closures[j].until)
    }
  }
}

spec fn useful_minutes(job: Job, closure: Closure) -> Int {
  length = closure.until - closure.from
  if closure.track == job.track and length >= job.shortest_closure { length } else { 0 }
}

spec fn does_all_work(terms: Terms, plan: [Closure]) -> Bool {
  every job in terms.work {
    plan.sum(closure => useful_minutes(job, closure)) >= job.minutes
  }
}

spec fn are_on_line(terms: Terms, closures: [Closure]) -> Bool {
  every closure in closures {
    any section in terms.line { section.tracks.has(closure.track) }
  }
}

spec fn closes_only_for_work(terms: Terms, plan: [Closure]) -> Bool {
  every closure in plan {
    any job in terms.work { job.track == closure.track }
  }
}

// The plans that a contractor may bid with.
pub spec fn is_fair(terms: Terms, plan: [Closure]) -> Bool {
  does_all_work(terms, plan)
    and closes_only_for_work(terms, plan)
    and not books_twice(plan)
    and are_on_line(terms, plan)
    and every closure in plan {
      terms.window.from <= closure.from and closure.until <= terms.window.until
    }
}

// Fails unless the closures are of the line's tracks, and no two of one track overlap.
pub fn check_closures(terms: Terms, closures: AnyClosures) {
  claim succeeds == (are_on_line(terms, closures) and not books_twice(closures))

  tracks = terms.tracks()
  for at, closure in closures {
    if not tracks.has(closure.track) { fail flaw("closures[{at}].track", "isn't on the line") }
    if closures[..at].any(earlier => overlap(earlier, closure)) {
      fail flaw("closures[{at}]", "overlaps an earlier closure of its track")
    }
  }
}

pub fn overlap(a: Closure, b: Closure) -> Bool {
  a.from < b.until and b.from < a.until and a.track == b.track
}

// Fails unless a contractor may bid with this plan.
pub fn check_plan(terms: Terms, plan: Closures) {
  claim succeeds == is_fair(terms, plan)

  check_closures(terms, plan)
  for at, closure in plan {
    if closure.from < terms.window.from or closure.until > terms.window.until {
      fail flaw("closures[{at}]", "is outside the window")
    }
  }

  if omitted_job(terms, plan) is some(at) {
    job = terms.work[at]
    fail flaw(
      "closures",
      "work[{at}] needs {job.minutes} minutes, in closures of at least {job.shortest_closure}",
      code: "omits_work",
    )
  }

  // Such a closure could put the trains in a cheaper order, and then never be made.
  if plan.find_where(closure => terms.work.all(job => job.track != closure.track)) is some(at) {
    fail flaw("closures[{at}].track", "has no job in the terms", code: "no_work")
  }
}

pub fn is_acceptable(terms: Terms, plan: Closures) -> Bool {
  claim result == is_fair(terms, plan)

  check_plan(terms, plan) catch _ { return false }
  true
}

// Returns the position of the first job that the plan leaves too little time for.
fn omitted_job(terms: Terms, plan: Closures) -> Size? {
  claim (result is none) == does_all_work(terms, plan)

  terms.work.find_where(job => plan.sum(closure => minutes_toward(job, closure)) < job.minutes)
}

fn minutes_toward(job: Job, closure: Closure) -> Int {
  is_useful = closure.track == job.track and closure.minutes() >= job.shortest_closure
  if is_useful { closure.minutes() } else { 0 }
}

spec fn minutes_closed(track: Name, plan: [Closure], from: Int, until: Int) -> Int {
  range_list(from, until)
    .count(minute => plan.any(it => it.track == track and it.from <= minute < it.until))
}

// No job is left short. This counts the window's minutes one by one, so none can count twice.
pub proof fn work_gets_its_time(terms: Terms, plan: [Closure], job: Job) {
  require is_fair(terms, plan), terms.work.has(job)
  claim minutes_closed(job.track, plan, terms.window.from, terms.window.until) >= job.minutes

  closures_add_up(job, plan, terms.window.from, terms.window.until)
}
