// What ties each train's outcome to its passages over the tracks. Only proofs use this.
part of running

// A journey has a trip for each leg that its train ran.
pub spec data Trip { track: Text, passage: Passage }

// The trip is this train's, on a track of the leg's section, and takes as long as the leg.
spec fn runs_leg(terms: Terms, train: Train, leg: Int, trip: Trip) -> Bool {
  terms.route(train) is some(route)
    and section_at(terms, route, leg) is some(section)
    and train.legs.get(leg) is some(planned)
    and section.tracks.any(name => name == trip.track)
    and trip.passage.train == train.name
    and trip.passage.direction == route.direction
    and trip.passage.leaves - trip.passage.enters == planned.arrives - planned.departs
}

spec fn section_at(terms: Terms, route: Route, leg: Int) -> Section? {
  terms.line.get(
    if route.direction is :outbound { route.first_section + leg } else { route.first_section - leg }
  )
}

// How late the train was at the end of its first `legs` legs.
spec fn lateness(train: Train, journey: [Trip], legs: Int) -> Int {
  trip = journey.get(legs - 1) else return 0
  leg = train.legs.get(legs - 1) else return 0
  trip.passage.leaves - leg.arrives
}

// A class's own longest wait replaces the tender's.
spec fn may_wait(terms: Terms, train: Train) -> Int {
  class = terms.charges.get(train.class) else return terms.longest_wait
  class.longest_wait else terms.longest_wait
}

// The train runs its legs in order. It's never early, never makes up time, and never waits too
// long.
spec fn follows_timetable(terms: Terms, train: Train, journey: [Trip]) -> Bool {
  every leg, trip in journey {
    runs_leg(terms, train, leg, trip)
      and lateness(train, journey, leg)
        <= lateness(train, journey, leg + 1)
        <= may_wait(terms, train)
  }
}

// A train that arrives has run every leg, and one that's canceled stands before its next.
spec fn ends_in(terms: Terms, train: Train, journey: [Trip], outcome: Outcome) -> Bool {
  match outcome {
    :arrived(late) =>
      journey.size == train.legs.size and late == lateness(train, journey, journey.size)
    :canceled(station) => journey.size < train.legs.size
      and terms.route(train) is some(route)
      and section_at(terms, route, journey.size) is some(next)
      and station == if route.direction is :outbound { next.from } else { next.to }
  }
}

spec fn are_on_tracks(journeys: [List<Trip>], tracks: Map<Text, Track>) -> Bool {
  every journey in journeys {
    every trip in journey {
      tracks.get(trip.track) is some(track) and track.passages.has(trip.passage)
    }
  }
}

spec fn has_only_trips(tracks: Map<Text, Track>, journeys: [List<Trip>]) -> Bool {
  every name, track in tracks {
    every passage in track.passages {
      any journey in journeys { journey.has(Trip { track: name, passage }) }
    }
  }
}

// A train has left one track before it enters the next.
pub proof fn no_train_is_in_two_places(terms: Terms, train: Train, journey: [Trip]) {
  require terms.are_sound(), terms.timetable.has(train), follows_timetable(terms, train, journey)
  claim every leg in 1..journey.size {
    journey[leg - 1].passage.leaves <= journey[leg].passage.enters
  }
}

// The rest describe a run that's under way.

spec fn waits_after(train: Train, journey: [Trip], waiting: Waiting) -> Bool {
  waiting.leg == journey.size
    and waiting.late == lateness(train, journey, journey.size)
    and train.legs.get(waiting.leg) is some(next)
    and waiting.ready == next.departs + waiting.late
}

spec fn are_at_their_starts(terms: Terms, queue: [Waiting], trains: Int) -> Bool {
  has_each = every number in 0..terms.timetable.size {
    queue.count(it => it.train == number) == if number < trains { 1 } else { 0 }
  }

  has_each and every it in queue {
    terms.timetable.get(it.train) is some(train) and waits_after(train, [], it)
  }
}

spec fn has_each_once(queue: [Waiting], has_ended: [Bool]) -> Bool {
  every number in 0..has_ended.size {
    queue.count(it => it.train == number) == if has_ended[number] { 0 } else { 1 }
  }
}

spec fn wait_in_place(terms: Terms, queue: [Waiting], journeys: [List<Trip>]) -> Bool {
  every it in queue {
    it.train < terms.timetable.size
      and it.train < journeys.size
      and waits_after(terms.timetable[it.train], journeys[it.train], it)
  }
}

spec fn explain_outcomes(
  terms: Terms,
  journeys: [List<Trip>],
  outcomes: [Outcome],
  has_ended: [Bool],
) -> Bool {
  journeys.size == has_ended.size == outcomes.size == terms.timetable.size
    and every at, train in terms.timetable {
      follows_timetable(terms, train, journeys[at])
        and if has_ended[at] { ends_in(terms, train, journeys[at], outcomes[at]) }
    }
}
