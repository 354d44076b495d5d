// One track in an evaluation, which gives each train that asks the first gap that it fits.
import json { Json }
import ./plans { Closure }
import ./terms { Direction, Headway, Length, Name }

// A train is on the track from `enters` until `leaves`.
pub data Passage { train: Name, direction: Direction, enters: Int, leaves: Int }
  where enters < leaves

pub Passage is Json

spec fn opposing_trains_never_meet(passages: [Passage]) -> Bool {
  every a in passages {
    every b in passages {
      a.direction == b.direction or a.leaves <= b.enters or b.leaves <= a.enters
    }
  }
}

pub spec fn misses(closure: Closure, enters: Int, leaves: Int) -> Bool {
  leaves <= closure.from or closure.until <= enters
}

// A train may follow another onto the track, but can't catch up with it.
spec fn keeps_gap(
  ahead: Passage,
  direction: Direction,
  enters: Int,
  leaves: Int,
  gap: Int,
) -> Bool {
  if ahead.direction == direction {
    ahead.enters + gap <= enters and ahead.leaves + gap <= leaves
  } else {
    ahead.leaves + gap <= enters
  }
}

// The same gap, for a train that goes first.
spec fn leaves_gap(
  behind: Passage,
  direction: Direction,
  enters: Int,
  leaves: Int,
  gap: Int,
) -> Bool {
  if behind.direction == direction {
    enters + gap <= behind.enters and leaves + gap <= behind.leaves
  } else {
    leaves + gap <= behind.enters
  }
}

pub spec fn keeps_clear(
  other: Passage,
  direction: Direction,
  enters: Int,
  leaves: Int,
  gap: Int,
) -> Bool {
  keeps_gap(other, direction, enters, leaves, gap)
    or leaves_gap(other, direction, enters, leaves, gap)
}

// A train between these two would need a headway on each side.
spec fn leave_no_room(ahead: Passage, behind: Passage, headway: Int) -> Bool {
  not keeps_gap(ahead, behind.direction, behind.enters, behind.leaves, 2 * headway)
}

pub type Track {
  pub readonly headway: Headway,
  pub readonly closures: List<Closure>,                              // These may overlap.
  pub readonly passages: ProofOnly<List<Passage>> = proof_only([]),  // in the order that they enter
  // A lower train may go ahead of thousands of higher ones. So the passages stay in the order that
  // they were given, and only their positions move. A timetable has at most 10,000 trains.
  given: List<Passage> = [],
  positions: List<u16> = [],
  // For each closure, when it and all before it have ended, so that a search can start past them.
  ended_by: List<Int>,
  // For each passage, whether no train could fit between it and the one before. A search can then
  // pass a long queue without weighing each train in it.
  is_in_queue: List<Bool> = [],
}
  claim opposing_trains_never_meet(@passages)
  claim every passage in @passages {
    every closure in @closures { misses(closure, passage.enters, passage.leaves) }
  }
  claim every j in 0..@passages.size {
    every i in 0..j {
      keeps_gap(
        @passages[i],
        @passages[j].direction,
        @passages[j].enters,
        @passages[j].leaves,
        @headway,
      )
    }
  }
  claim @positions.size == @passages.size
  claim every i in 0..@passages.size { @given.get(@positions[i]) == @passages[i] }
  claim @is_in_queue.size == @passages.size
  claim every i in 0..@passages.size {
    if @is_in_queue[i] {
      i > 0 and leave_no_room(@passages[i - 1], @passages[i], @headway)
    }
  }
  claim every j in 0..@closures.size {
    every i in 0..j { @closures[i].from <= @closures[j].from }
  }
  claim @ended_by.size == @closures.size
  claim every j in 0..@closures.size {
    @closures[j].until <= @ended_by[j] and every i in 0..j { @ended_by[i] <= @ended_by[j] }
  }

// Returns the track of this name, with no trains yet, and those of the closures that are its own.
pub fn Track.new(name: Str, closures: [Closure], headway: Headway) -> Track {
  claim every closure in closures { closure.track != name or result.closures.has(closure) }
  claim every closure in result.closures { closure.track == name and closures.has(closure) }
  claim result.headway == headway and result.passages.is_empty()

  own = closures.filter(closure => closure.track == name).sorted_by(closure => closure.from)
  var ended_by = List<Int>()
  for closure in own {
    ended_by.push(max(closure.until, ended_by.last() else closure.until))
  }

  Track { headway, closures: own, ended_by }
}

pub fn Track.passages_in_order(self) -> List<Passage> {
  claim result == @passages

  @positions.map(position => @given[position])
}

fn Track.passage_at(self, at: Int) -> read Passage? {
  claim result == @passages.get(at)

  @given[try @positions.get(at)]
}

// Whether a train could enter at this minute, without moving any that has been given the track.
pub spec fn Track.has_room(self, direction: Direction, enters: Int, minutes: Int) -> Bool {
  leaves = enters + minutes
  is_open = every closure in @closures { misses(closure, enters, leaves) }
  is_open and every other in @passages { keeps_clear(other, direction, enters, leaves, @headway) }
}

pub spec fn Track.has_no_room(
  self,
  direction: Direction,
  from: Int,
  until: Int,
  minutes: Int,
) -> Bool {
  every enters in from..until { not @has_room(direction, enters, minutes) }
}

// Returns the first minute, from `ready` on, at which a train can start a trip of this length.
// If that's after `latest`, it may stop short, at a minute after `latest` from which to search on.
pub fn Track.next_slot(
  self,
  direction: Direction,
  ready: Int,
  minutes: Length,
  latest: Int = Int.max_value(),
) -> Int {
  claim result >= ready and (result > latest or @has_room(direction, result, minutes))

  // No train waits longer than it has to.
  claim every sooner in ready..result { not @has_room(direction, sooner, minutes) }

  // Of the trains that have entered by now, only the last can be in the way.
  var enters = ready, next_train = max(@entered_by(ready) - 1, 0)
  var next_closure = @ended_by.partition_point(minute => minute <= ready)
  loop {
    invariant enters >= ready and @has_no_room(direction, ready, enters, minutes)
    invariant 0 <= next_closure <= @closures.size and 0 <= next_train <= @passages.size
    invariant every i in 0..next_closure { @closures[i].until <= enters }

    // It's behind the trains before `next_train`, or else can't get ahead of that one.
    invariant next_train == 0
      or keeps_gap(@passages[next_train - 1], direction, enters, enters + minutes, @headway)
      or (next_train < @passages.size and @passages[next_train].enters <= ready)

    spec earliest = enters
    while @closures.get(next_closure) is some(closure) and enters + minutes > closure.from {
      invariant enters >= earliest and @has_no_room(direction, ready, enters, minutes)
      invariant every i in 0..next_closure { @closures[i].until <= enters }

      enters = max(enters, closure.until)
      next_closure += 1
    }

    if enters > latest { return enters }
    other = @passage_at(next_train) else return enters
    if enters + @headway <= other.last_ahead(direction, minutes) { return enters }

    // It has to go behind that train, and the whole of the queue that follows it.
    next_train += 1
    while @is_in_queue.get(next_train) is some(true) { next_train += 1 }

    last = @given[@positions[next_train - 1]]
    enters = max(enters, last.first_behind(direction, minutes) + @headway)
  }
}

// The last minute at which a trip could start and stay ahead of this one, if it needed no headway.
fn Passage.last_ahead(self, direction: Direction, minutes: Length) -> Int {
  if @direction == direction { min(@enters, @leaves - minutes) } else { @enters - minutes }
}

// The first minute at which a trip could start and stay behind this one, if it needed no headway.
fn Passage.first_behind(self, direction: Direction, minutes: Int) -> Int {
  if @direction == direction { max(@enters, @leaves - minutes) } else { @leaves }
}

fn Passage.is_close_behind(self, ahead: Passage, headway: Headway) -> Bool {
  @enters < ahead.first_behind(@direction, @leaves - @enters) + 2 * headway
}

// How many trains enter no later than this minute.
fn Track.entered_by(self, minute: Int) -> Size {
  claim result <= @passages.size
  claim every i, passage in @passages { (i < result) == (passage.enters <= minute) }

  if @positions.last() is some(last) and @given[last].enters <= minute { return @positions.size }
  @positions.partition_point(position => @given[position].enters <= minute)
}

// Gives the train the next slot, and moves no other. Returns its position in `passages`.
pub fn Track.admit(
  edit self,
  train: Name,
  direction: Direction,
  ready: Int,
  minutes: Length,
) -> Size {
  claim @closures == old @closures and @headway == old @headway
  claim @passages.get(result) is some(added)
    and @passages == (old @passages)[..result] + [added] + (old @passages)[result..]
    and added.train == train
    and added.direction == direction
    and added.enters == (old self).next_slot(direction, ready, minutes)
    and added.leaves == added.enters + minutes
  claim if (old self).has_room(direction, ready, minutes) { @passages[result].enters == ready }

  enters = @next_slot(direction, ready, minutes)
  at = @entered_by(enters)
  added = Passage { train, direction, enters, leaves: enters + minutes }
  is_close = @passage_at(at - 1) is some(ahead) and added.is_close_behind(ahead, @headway)
  next_is_close = @passage_at(at) is some(behind) and behind.is_close_behind(added, @headway)

  @is_in_queue.insert(at, is_close)
  if next_is_close { @is_in_queue[at + 1] = true }
  @passages = proof_only(@passages[..at] + [added] + @passages[at..])
  @positions.insert(at, u16(@given.size))
  @given.push(added)
  at
}
