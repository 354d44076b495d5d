// A slow, plain model of how trains run, which ticks through the minutes and tries every slot. It
// calls none of the code that it checks.
import random
import ./plans { Closure }
import ./running { Outcome, run_trains }
import ./samples
import ./terms { Job, Leg, Name, Priority, ClassTerms, Section, Terms, Train, Wait }

type Station = Int where 0 <= it <= 3
type Few = Int where 1 <= it <= 3
type Short = Int where 1 <= it <= 12
type Early = Int where 0 <= it <= 40

data Class { priority: Priority? = none, longest_wait: Early? = none }

data Service {
  class: Few,
  from: Station,
  to: Station,
  starts: Early,
  minutes: Short,
  dwell: Station,
}

data Block { section: Few, track: Few, from: Early, minutes: Early }

// A line of three sections, which is small enough that trains and closures often clash.
data World {
  track_counts: [Few; 3],
  services: List<Service>,
  blocks: List<Block>,
  headway: Few,
  longest_wait: Early,
  classes: [Class; 3],
}

fn World.class_of(self, service: Service) -> Class { @classes[service.class - 1] }

fn World.priority_of(self, service: Service) -> Int { @class_of(service).priority else 0 }

fn World.running_services(self) -> List<Service> { @services.filter(it => it.from != it.to) }

fn World.closures(self) -> List<Closure> {
  @blocks.map(it => {
    samples.closed("{it.section - 1}/{it.track - 1}", it.from, it.from + it.minutes + 1)
  })
}

fn World.terms(self) -> Terms {
  var line = List<Section>(), timetable = List<Train>()
  for at, count in @track_counts {
    tracks = List.filled_by(count, track => Name("{at}/{track}"))
    line.push(Section { from: "{at}", to: "{at + 1}", tracks })
  }

  for at, service in @running_services() {
    legs = List.filled_by((service.to - service.from).abs(), leg => {
      departs = service.starts + leg * (service.minutes + service.dwell)
      Leg { departs, arrives: departs + service.minutes }
    })

    (from, to) = ("{service.from}", "{service.to}")
    timetable.push(Train { name: "{at}", class: "{service.class}", from, to, legs })
  }

  var charges = Map<Text, ClassTerms>()
  for at, class in @classes {
    charges["{at + 1}"] = ClassTerms {
      per_minute: 1,
      cancellation: 40,
      priority: class.priority,
      longest_wait: class.longest_wait.map(it => Wait(it)),
    }
  }

  Terms {
    ..samples.terms(),
    line,
    timetable,
    charges,
    headway: @headway,
    longest_wait: @longest_wait,
    work: [Job { track: "0/0", minutes: 1, shortest_closure: 1 }],
  }
}

data Trip { train: Name, track: Text, step: Int, enters: Int, leaves: Int }

fn is_possible(trip: Trip, booked: [Trip], closures: [Closure], headway: Int) -> Bool {
  for minute in trip.enters..trip.leaves {
    if closures.any(it => it.track == trip.track and it.from <= minute < it.until) { return false }
  }

  booked.filter(it => it.track == trip.track).all(other => {
    (earlier, later) = if other.enters <= trip.enters { (other, trip) } else { (trip, other) }
    if earlier.step != later.step { return later.enters - earlier.leaves >= headway }
    later.enters - earlier.enters >= headway and later.leaves - earlier.leaves >= headway
  })
}

data Position { station: Int, ready: Int, waited: Int = 0, outcome: Outcome? = none }

fn World.first_trip(self, train: Int, service: Service, at: Position, booked: [Trip]) -> Trip? {
  step = (service.to - service.from).sign()
  section = min(at.station, at.station + step)
  (count, closures) = (@track_counts[section], @closures())
  longest_wait = @class_of(service).longest_wait else @longest_wait
  for enters in at.ready..=at.ready + longest_wait - at.waited {
    for choice in 0..count {
      track = "{section}/{if step > 0 { choice } else { count - 1 - choice }}"
      trip = Trip { train: "{train}", track, step, enters, leaves: enters + service.minutes }
      if is_possible(trip, booked, closures, @headway) { return trip }
    }
  }

  none
}

fn World.play(self) -> (List<Outcome>, List<Trip>) {
  services = @running_services()
  var positions = services.map(it => Position { station: it.from, ready: it.starts })
  var booked = List<Trip>()

  // The clock starts again for each priority, once all the higher trains have ended their journeys.
  for priority in reverse 0..10 {
    trains = List
      .filled_by(services.size, train => train)
      .filter(train => @priority_of(services[train]) == priority)
    var minute = 0
    while trains.any(train => positions[train].outcome is none) {
      for train in trains {
        service = services[train]
        edit at = positions[train]
        if at.outcome is not none or at.ready != minute { continue }
        trip = @first_trip(train, service, at, booked) else {
          at.outcome = :canceled("{at.station}")
          continue
        }

        at.waited += trip.enters - minute
        at.station += trip.step
        at.ready = trip.leaves + service.dwell
        if at.station == service.to { at.outcome = :arrived(at.waited) }
        booked.push(trip)
      }

      minute += 1
    }
  }

  (positions.filter_map(it => it.outcome), booked)
}

fn expect_agreement(world: World) {
  run = run_trains(world.terms(), world.closures())
  (outcomes, trips) = world.play()
  expect run.outcomes == outcomes
  for name, track in run.tracks {
    expected = trips.filter(it => it.track == name).sorted_by(it => it.enters)
    expect track.passages_in_order()
        .map(it => (it.train, it.direction is :outbound, it.enters, it.leaves))
      == expected.map(it => (it.train, it.step > 0, it.enters, it.leaves))
  }
}

test "every train and every track agrees with the model" (world: World) { expect_agreement(world) }

// A drawn World seldom has a gap ahead of a waiting train. These have many trains, on few tracks
// that close often and briefly.
fn crowded_world(seed: u64) -> World {
  var rng = random.new(seed)
  services = List.filled_by(rng.below(16), _ => Service {
    class: 1,
    from: rng.below(4),
    to: rng.below(4),
    starts: rng.below(41),
    minutes: 1 + rng.below(12),
    dwell: rng.below(4),
  })

  blocks = List.filled_by(rng.below(12), _ => Block {
    section: 1 + rng.below(3),
    track: 1 + rng.below(2),
    from: rng.below(41),
    minutes: rng.below(6),
  })

  World {
    track_counts: [1 + rng.below(2), 1 + rng.below(2), 1 + rng.below(3)],
    services,
    blocks,
    headway: 1 + rng.below(3),
    longest_wait: rng.below(41),
    classes: [Class {}; 3],
  }
}

test "a crowded line agrees with the model" (seed: u64) { expect_agreement(crowded_world(seed)) }

// The same, with its trains spread over classes that may have terms of their own.
fn world_with_classes(seed: u64) -> World {
  var world = crowded_world(seed), rng = random.new(~seed)
  for edit service in world.services { service.class = 1 + rng.below(3) }
  for edit class in world.classes {
    if rng.below(4) > 0 { class.priority = Priority([0, 1, 9][rng.below(3)]) }
    if rng.below(2) == 0 { class.longest_wait = Early(rng.below(41)) }
  }

  world
}

test "a crowded line with several classes agrees with the model" (seed: u64) {
  expect_agreement(world_with_classes(seed))
}

test "taking out the lower trains changes nothing for the rest" (seed: u64) {
  world = world_with_classes(seed)
  terms = world.terms()
  whole = run_trains(terms, world.closures())
  for lowest in [1, 9] {
    kept = terms.timetable.filter(it => (terms.charges[it.class].priority else 0) >= lowest)
    alone = run_trains(Terms { ..terms, timetable: kept }, world.closures())
    for at, train in terms.timetable {
      if kept.find(train) is some(kept_at) { expect alone.outcomes[kept_at] == whole.outcomes[at] }
    }

    for name, track in whole.tracks {
      expect alone.tracks[name].passages_in_order()
        == track.passages_in_order().filter(passage => kept.any(it => it.name == passage.train))
    }
  }
}

// Whether each train can leave on time behind all that left before it, with no track closed.
fn World.runs_on_time_in_turn(self) -> Bool {
  unhindered = World { ..self, blocks: [], longest_wait: 0 }
  (outcomes, trips) = unhindered.play()
  outcomes.all(it => it is :arrived(0)) and trips.map(it => it.enters).is_sorted()
}

test "with no priorities, acceptance never rests on one train going ahead of another" (seed: u64) {
  world = crowded_world(seed)
  expect (world.terms().check() succeeds) == world.runs_on_time_in_turn()
}
