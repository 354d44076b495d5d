// The terms that a division may publish. Only proofs use this.
part of terms

pub spec fn Terms.may_be_published(self) -> Bool {
  @are_sound() and @runs_on_time() and @has_trains_for_window()
}

// The parts fit together, which is all that proofs about a run need. A tender that an earlier build
// published has this much, though its window may be too long.
pub spec fn Terms.are_sound(self) -> Bool {
  @has_sound_line() and @has_sound_charges() and @has_sound_timetable() and @has_sound_work()
}

// The sections join up, and no station or track is named twice.
spec fn Terms.has_sound_line(self) -> Bool {
  every at in 0..@line.size { @is_sound_section(at) }
}

spec fn Terms.is_sound_section(self, at: Int) -> Bool {
  section = @line.get(at) else return false
  (at == 0 or section.from == @line[at - 1].to)
    and section.to != @line[0].from
    and (every i in 0..at { @line[i].to != section.to })
    and every k in 0..section.tracks.size { @is_new_track(at, k) }
}

spec fn Terms.is_new_track(self, at: Int, k: Int) -> Bool {
  section = @line.get(at) else return false
  name = section.tracks.get(k) else return false
  not section.tracks[..k].has(name) and every i in 0..at { not @line[i].tracks.has(name) }
}

// No delay costs more than a cancellation.
spec fn Terms.has_sound_charges(self) -> Bool {
  every _, class in @charges {
    class.per_minute * (class.longest_wait else @longest_wait) <= class.cancellation
  }
}

spec fn Terms.has_sound_timetable(self) -> Bool {
  @timetable.sum(train => train.legs.size) <= 100_000 and every at, train in @timetable {
    (every i in 0..at { @timetable[i].name != train.name })
      and @charges.has(train.class)
      and @route(train) is not none
      and every leg in 1..train.legs.size { train.legs[leg - 1].arrives <= train.legs[leg].departs }
  }
}

spec fn Terms.has_sound_work(self) -> Bool {
  1 <= @work.size <= 1_000 and every at, job in @work {
    (any section in @line { section.tracks.has(job.track) })
      and (every i in 0..at { @work[i].track != job.track })
      and @window.from + max(job.minutes, job.shortest_closure) <= @window.until
  }
}

// With no track closed, every train is on time.
spec fn Terms.runs_on_time(self) -> Bool {
  every outcome in run_trains(self, []).outcomes { outcome is :arrived(0) }
}

// No plan can close a track on a day after the last on which a train sets out.
spec fn Terms.has_trains_for_window(self) -> Bool {
  last_day = (@window.until - 1) / 1440
  @timetable.is_empty() or any train in @timetable {
    train.legs.first() is some(leg) and leg.departs / 1440 >= last_day
  }
}
