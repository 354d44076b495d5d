// Runs a timetable through a set of closures. Trains are served by priority, and those of one
// priority are first come, first served.
part journeys, precedence

import ./plans { Closure }
import ./terms { Direction, Length, Name, Priority, Route, Section, Terms, Train, Wait }
import ./track { keeps_clear, misses, Passage, Track }

pub type Outcome = arrived(late: Wait) | canceled(at: Name)

// `outcomes` is in the order of the timetable. Track's own claims keep opposing trains apart.
pub data Run {
  tracks: Map<Text, Track>,
  outcomes: List<Outcome>,
  journeys: ProofOnly<List<List<Trip>>>,
}

// A train at a station, ready for its next leg. It never makes up time, so `late` only grows.
data Waiting { priority: Priority, ready: Int, train: Size, leg: Size, late: Wait }

// A train stays in the queue until its journey ends, so it's given every leg before a lower train
// is given one.
fn goes_first(a: Waiting, b: Waiting) -> Bool {
  (-a.priority, a.ready, a.train) < (-b.priority, b.ready, b.train)
}

spec fn has_every_track(terms: Terms, tracks: Map<Text, Track>) -> Bool {
  every section in terms.line {
    every name in section.tracks { tracks.has(name) }
  }
}

spec fn know_their_closures(tracks: Map<Text, Track>, closures: [Closure]) -> Bool {
  every name, track in tracks {
    every closure in closures { closure.track != name or track.closures.has(closure) }
  }
}

// The terms have to have passed `check`.
pub fn run_trains(terms: Terms, closures: [Closure]) -> Run {
  claim result.outcomes.size == terms.timetable.size

  // Each outcome follows from its train's passages, and the tracks have those and no others.
  claim result.journeys.size == terms.timetable.size
  claim every at, train in terms.timetable {
    follows_timetable(terms, train, result.journeys[at])
      and ends_in(terms, train, result.journeys[at], result.outcomes[at])
  }

  claim are_on_tracks(result.journeys, result.tracks)
  claim has_only_trips(result.tracks, result.journeys)

  claim wait_for_no_lower_train(terms, closures, result.journeys, result.outcomes)

  claim every _, track in result.tracks { track.headway == terms.headway }
  claim every name, track in result.tracks {
    every closure in closures {
      every passage in track.passages {
        closure.track != name or misses(closure, passage.enters, passage.leaves)
      }
    }
  }

  var tracks = Map<Text, Track>()
  for name in terms.tracks() { tracks[name] = Track(name, closures, terms.headway) }

  routes = terms.timetable.map(train => terms.route(train) else panic("the terms were checked"))
  classes = terms.timetable.map(train => terms.class_of(train))
  var outcomes = List.filled(terms.timetable.size, Outcome.arrived(0)), queue = Heap<Waiting>()
  for at, train in terms.timetable {
    invariant are_at_their_starts(terms, queue.items(), at)
    invariant is_heap(queue.items(), goes_first)
    invariant every it in queue.items() { it.priority == priority_of(terms, it.train) }

    priority = classes[at].priority else 0
    queue.push(
      Waiting { priority, ready: train.legs[0].departs, train: at, leg: 0, late: 0 },
      goes_first,
    )
  }

  spec var journeys: [List<Trip>] = terms.timetable.map(_ => [])
  spec var has_ended = terms.timetable.map(_ => false)
  while queue.pop(goes_first) is some(waiting) {
    invariant has_every_track(terms, tracks) and know_their_closures(tracks, closures)
    invariant every _, track in tracks { track.headway == terms.headway }
    invariant has_each_once(queue.items(), has_ended)
    invariant wait_in_place(terms, queue.items(), journeys)
    invariant explain_outcomes(terms, journeys, outcomes, has_ended)
    invariant are_on_tracks(journeys, tracks) and has_only_trips(tracks, journeys)
    invariant have_only_own_closures(tracks, closures)
    invariant is_heap(queue.items(), goes_first)
    invariant are_next_in_priority(terms, queue.items(), journeys)
    invariant every at, outcome in outcomes { has_ended[at] or outcome is :arrived(_) }
    invariant wait_for_no_lower_train(terms, closures, journeys, outcomes)

    prove not has_ended[waiting.train]
    prove queue.items().count(it => it.train == waiting.train) == 0
    prove every it in queue.items() { it.train != waiting.train }
    prove every it in queue.items() { it.priority <= waiting.priority }

    train = terms.timetable[waiting.train]
    direction = routes[waiting.train].direction
    section = terms.line[routes[waiting.train].section_of(waiting.leg)]
    leg = train.legs[waiting.leg]
    minutes = leg.arrives - leg.departs
    latest = leg.departs + terms.longest_wait_for(classes[waiting.train])

    slot = soonest_track(tracks, section, direction, waiting.ready, minutes, latest)
    (name, enters) = slot else {
      proof full_tracks_force_a_wait(
        terms,
        closures,
        tracks,
        journeys,
        waiting.train,
        may_wait(terms, train) + 1,
      )
      proof waits_outlast_an_ending(
        terms,
        closures,
        journeys,
        outcomes,
        waiting.train,
        :canceled(section.entrance(direction)),
      )
      outcomes[waiting.train] = :canceled(section.entrance(direction))
      spec has_ended = has_ended.with_item_at(waiting.train, true)
      continue
    }

    late = enters - leg.departs
    proof full_tracks_force_a_wait(terms, closures, tracks, journeys, waiting.train, late)
    edit chosen = tracks.get(name) else panic("every track of the line is there")
    position = chosen.admit(train.name, direction, enters, minutes)
    spec trip = Trip { track: name, passage: chosen.passages[position] }
    prove trip.passage.leaves == leg.arrives + late
    proof waits_stay_forced(terms, closures, journeys, outcomes, waiting.train, trip)
    spec journeys = journeys.with_item_at(waiting.train, journeys[waiting.train] + [trip])
    if train.legs.get(waiting.leg + 1) is some(next) {
      queue.push(
        Waiting { ..waiting, ready: next.departs + late, leg: waiting.leg + 1, late },
        goes_first,
      )
    } else {
      proof waits_outlast_an_ending(
        terms,
        closures,
        journeys,
        outcomes,
        waiting.train,
        :arrived(late),
      )
      outcomes[waiting.train] = :arrived(late)
      spec has_ended = has_ended.with_item_at(waiting.train, true)
    }
  }

  Run { tracks, outcomes, journeys: proof_only(journeys) }
}

// Returns the track that lets a train leave soonest, and when, or none if that's after `latest`. On
// a tie, the two directions take tracks from opposite ends of the section's list, which keeps them
// out of each other's way.
fn soonest_track(
  tracks: Map<Text, Track>,
  section: Section,
  direction: Direction,
  ready: Int,
  minutes: Length,
  latest: Int,
) -> (Name, Int)? {
  require ready <= latest
  proved require every name in section.tracks { tracks.has(name) }
  claim if result is some((name, enters)) {
    section.tracks.has(name)
      and ready <= enters <= latest
      and tracks.get(name) is some(track)
      and track.has_room(direction, enters, minutes)
  }

  // A train waits, or is canceled, only while none of the tracks has room for it.
  claim every name in section.tracks {
    tracks.get(name) is some(track)
      and track.has_no_room(direction, ready, result?.1 else latest + 1, minutes)
  }

  // Higher trains may fill one track for months while another is free. So all are searched up to a
  // horizon that doubles, and the work is in proportion to the train's wait.
  var slots = List.filled(section.tracks.size, ready), horizon = ready
  loop {
    invariant every i, name in section.tracks {
      ready <= slots[i] and tracks[name].has_no_room(direction, ready, slots[i], minutes)
    }

    for at, name in section.tracks {
      invariant every i in 0..at {
        slots[i] > horizon or tracks[section.tracks[i]].has_room(direction, slots[i], minutes)
      }

      if slots[at] <= horizon {
        slots[at] = tracks[name].next_slot(direction, slots[at], minutes, horizon)
      }
    }

    soonest = slots.min() else panic("a section has a track")
    if soonest > latest { return none }
    if soonest <= horizon {
      at = match direction {
        :outbound => slots.find_where(slot => slot == soonest)
        :inbound => slots.find_last_where(slot => slot == soonest)
      }

      return (section.tracks[at else panic("the soonest is one of them")], soonest)
    }

    horizon = soonest + (soonest - ready)
  }
}
