// Which terms may be published or tried, and the order in which their flaws are reported.
part of terms

const max_legs = 100_000

// Fails with the first flaw in these terms, and names its field as a request's body does. A value
// that doesn't fit its type in terms.stet has already been refused, with a 400.
pub fn Terms.check(self) {
  claim succeeds == @may_be_published()

  {
    @check_line()
    @check_charges()
    @check_timetable()
    @check_work()

    // Only terms that have passed those four can be run.
    @check_runs_on_time()
    @check_window()
  } catch e {
    fail error.with_field(e, "terms.{error.field_of(e)}")
  }
}

fn Terms.check_line(self) {
  claim succeeds == @has_sound_line()

  var stations = Set.of([@line[0].from]), tracks = Set<Name>()
  for at, section in @line {
    invariant every name: Name {
      stations.has(name) == (name == @line[0].from or any i in 0..at { @line[i].to == name })
    }

    invariant every name: Name {
      tracks.has(name) == any i in 0..at { @line[i].tracks.has(name) }
    }

    invariant every i in 0..at { @is_sound_section(i) }

    if at > 0 and section.from != @line[at - 1].to {
      fail flaw("line[{at}].from", "must be where the section before it ends")
    }

    if not stations.add(section.to) { fail flaw("line[{at}].to", "is already on the line") }
    for k, track in section.tracks {
      invariant every name: Name {
        tracks.has(name)
          == (section.tracks[..k].has(name) or any i in 0..at { @line[i].tracks.has(name) })
      }

      invariant every j in 0..k { @is_new_track(at, j) }

      if not tracks.add(track) { fail flaw("line[{at}].tracks", "repeats a track's name") }
    }
  }
}

// If a cancellation were the cheaper, a plan would gain by blocking the line for longer.
fn Terms.check_charges(self) {
  claim succeeds == @has_sound_charges()

  for name, class in @charges {
    if class.cancellation < class.per_minute * @longest_wait_for(class) {
      fail flaw("charges.{name}.cancellation", "must be at least the charge for the longest wait")
    }
  }
}

fn Terms.check_timetable(self) {
  claim succeeds == @has_sound_timetable()

  if @timetable.sum(train => train.legs.size) > max_legs {
    fail flaw("timetable", "has more than {max_legs} legs")
  }

  var names = Set<Name>()
  for at, train in @timetable {
    if not names.add(train.name) { fail flaw("timetable[{at}].name", "is another train's") }
    if not @charges.has(train.class) { fail flaw("timetable[{at}].class", "has no charges") }
    if @route(train) is none {
      fail flaw("timetable[{at}]", "must join two stations, with a leg for each section between")
    }

    for leg in 1..train.legs.size {
      if train.legs[leg].departs < train.legs[leg - 1].arrives {
        fail flaw("timetable[{at}].legs[{leg}]", "departs before the train has arrived")
      }
    }
  }
}

// A track has at most one job, so that no closure can count toward two.
fn Terms.check_work(self) {
  claim succeeds == @has_sound_work()

  if @work.is_empty() { fail flaw("work", "must have a job") }
  if @work.size > max_closures {
    fail flaw("work", "has more jobs than a plan may have closures")
  }

  tracks = @tracks()
  var worked_on = Set<Name>()
  for at, job in @work {
    if not tracks.has(job.track) { fail flaw("work[{at}].track", "isn't on the line") }
    if not worked_on.add(job.track) { fail flaw("work[{at}].track", "already has a job") }
    if max(job.minutes, job.shortest_closure) > @window.until - @window.from {
      fail flaw("work[{at}]", "doesn't fit in the window")
    }
  }
}

// A contractor would otherwise pay for the timetable's own conflicts.
fn Terms.check_runs_on_time(self) {
  claim succeeds == @runs_on_time()

  if run_trains(self, []).outcomes.find_where(it => it is not :arrived(0)) is some(at) {
    fail flaw("timetable[{at}]", "is held up by another train, even with no track closed")
  }
}

// Closures after the timetable's last day would cost nothing, whatever trains really run then.
fn Terms.check_window(self) {
  claim succeeds == @has_trains_for_window()

  last_day_begins = (@window.until - 1) / day * day
  has_trains =
    @timetable.any(train => train.legs.first() is some(leg) and leg.departs >= last_day_begins)
  if not has_trains and not @timetable.is_empty() {
    fail flaw(
      "window.until",
      "is after the day that the last train leaves, so list each day's runs",
    )
  }
}
