// Says that no train waits, or is canceled, for one of lower priority. Only proofs use this.
part of running

spec fn priority_of(terms: Terms, number: Int) -> Int {
  train = terms.timetable.get(number) else return 0
  class = terms.charges.get(train.class) else return 0
  class.priority else 0
}

// A train's request for a track, on which to run one of its legs.
spec data Turn { train: Int, leg: Int, direction: Direction, minutes: Int }

// Whether the train would fit on this track at this minute, if there were no lower trains.
spec fn would_fit(
  terms: Terms,
  closures: [Closure],
  journeys: [List<Trip>],
  turn: Turn,
  name: Text,
  enters: Int,
) -> Bool {
  leaves = enters + turn.minutes
  is_open = every closure in closures { closure.track != name or misses(closure, enters, leaves) }
  is_open and every other, journey in journeys {
    every leg, trip in journey {
      trip.track != name
        or (other == turn.train and leg >= turn.leg)
        or priority_of(terms, other) < priority_of(terms, turn.train)
        or keeps_clear(trip.passage, turn.direction, enters, leaves, terms.headway)
    }
  }
}

// From when the train was ready for this leg until it was this late, it wouldn't have fitted on any
// of the section's tracks.
spec fn had_to_wait(
  terms: Terms,
  closures: [Closure],
  journeys: [List<Trip>],
  number: Int,
  leg: Int,
  late: Int,
) -> Bool {
  opaque
  train = terms.timetable.get(number) else return false
  journey = journeys.get(number) else return false
  route = terms.route(train) else return false
  section = section_at(terms, route, leg) else return false
  planned = train.legs.get(leg) else return false
  turn = Turn {
    train: number,
    leg,
    direction: route.direction,
    minutes: planned.arrives - planned.departs,
  }

  every name in section.tracks {
    every enters in planned.departs + lateness(train, journey, leg)..planned.departs + late {
      not would_fit(terms, closures, journeys, turn, name, enters)
    }
  }
}

// Each train waited only while it had to, and was canceled only if that was longer than it may
// wait.
spec fn wait_for_no_lower_train(
  terms: Terms,
  closures: [Closure],
  journeys: [List<Trip>],
  outcomes: [Outcome],
) -> Bool {
  opaque
  journeys.size == outcomes.size == terms.timetable.size
    and every number, train in terms.timetable {
      (every leg in 0..journeys[number].size {
        had_to_wait(
          terms,
          closures,
          journeys,
          number,
          leg,
          lateness(train, journeys[number], leg + 1),
        )
      })
        and if outcomes[number] is :canceled(_) {
          had_to_wait(
            terms,
            closures,
            journeys,
            number,
            journeys[number].size,
            may_wait(terms, train) + 1,
          )
        }
    }
}

// The rest describe a run that's under way.

spec fn has_served_none_below(terms: Terms, journeys: [List<Trip>], priority: Int) -> Bool {
  every number, journey in journeys { journey.is_empty() or priority_of(terms, number) >= priority }
}

spec fn are_next_in_priority(terms: Terms, queue: [Waiting], journeys: [List<Trip>]) -> Bool {
  every it in queue {
    it.priority == priority_of(terms, it.train)
      and has_served_none_below(terms, journeys, it.priority)
  }
}

spec fn have_only_own_closures(tracks: Map<Text, Track>, closures: [Closure]) -> Bool {
  opaque
  every name, track in tracks {
    every closure in track.closures { closure.track == name and closures.has(closure) }
  }
}

// Until a lower train has been served, a track that has no room has none without them either.
proof fn full_tracks_force_a_wait(
  terms: Terms,
  closures: [Closure],
  tracks: Map<Text, Track>,
  journeys: [List<Trip>],
  number: Int,
  late: Int,
) {
  require has_only_trips(tracks, journeys), have_only_own_closures(tracks, closures)
  require every _, track in tracks { track.headway == terms.headway }
  require has_served_none_below(terms, journeys, priority_of(terms, number))
  require terms.timetable.get(number) is some(train)
    and journeys.get(number) is some(journey)
    and terms.route(train) is some(route)
    and section_at(terms, route, journey.size) is some(section)
    and train.legs.get(journey.size) is some(planned)
    and every name in section.tracks {
      tracks.get(name) is some(track)
        and track.has_no_room(
          route.direction,
          planned.departs + lateness(train, journey, journey.size),
          planned.departs + late,
          planned.arrives - planned.departs,
        )
    }

  claim had_to_wait(terms, closures, journeys, number, journeys[number].size, late)
}

// A further trip frees no track.
proof fn waits_stay_forced(
  terms: Terms,
  closures: [Closure],
  journeys: [List<Trip>],
  outcomes: [Outcome],
  number: Int,
  trip: Trip,
) {
  require wait_for_no_lower_train(terms, closures, journeys, outcomes)
  require 0 <= number < journeys.size, outcomes[number] is :arrived(_)
  require terms.timetable[number].legs.get(journeys[number].size) is some(planned)
    and had_to_wait(
      terms,
      closures,
      journeys,
      number,
      journeys[number].size,
      trip.passage.leaves - planned.arrives,
    )
  claim wait_for_no_lower_train(
    terms,
    closures,
    journeys.with_item_at(number, journeys[number] + [trip]),
    outcomes,
  )
}

proof fn waits_outlast_an_ending(
  terms: Terms,
  closures: [Closure],
  journeys: [List<Trip>],
  outcomes: [Outcome],
  number: Int,
  outcome: Outcome,
) {
  require wait_for_no_lower_train(terms, closures, journeys, outcomes)
  require terms.timetable.get(number) is some(train)
    and journeys.get(number) is some(journey)
    and (outcome is :arrived(_)
      or had_to_wait(terms, closures, journeys, number, journey.size, may_wait(terms, train) + 1))
  require number < outcomes.size
  claim wait_for_no_lower_train(terms, closures, journeys, outcomes.with_item_at(number, outcome))
}
