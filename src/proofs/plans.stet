// Why closures that don't overlap cover as many different minutes as their lengths add up to.
part of plans

proof fn closures_add_up(job: Job, plan: [Closure], from: Int, until: Int) {
  require not books_twice(plan), every it in plan { from <= it.from and it.until <= until }
  claim minutes_closed(job.track, plan, from, until) >= plan.sum(it => useful_minutes(job, it))

  if plan.size > 0 {
    closures_add_up(job, plan[..plan.size - 1], from, until)
    last_closure_adds(job.track, plan, from, until)
  }
}

proof fn last_closure_adds(track: Name, plan: [Closure], from: Int, until: Int) {
  require plan.size > 0, not books_twice(plan)
  decreases max(until - from, 0)

  spec last = plan[plan.size - 1]
  claim minutes_closed(track, plan, from, until)
    == minutes_closed(track, plan[..plan.size - 1], from, until)
      + if last.track == track { max(min(until, last.until) - max(from, last.from), 0) } else { 0 }

  if from < until { last_closure_adds(track, plan, from, until - 1) }
}
