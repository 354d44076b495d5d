// One track in an evaluation, which lets trains on in the order that they ask.
import json { Json }
import ./plans { Closure }
import ./terms { Direction, Headway, Length, Name }

// A train is on the track from `enters` until `leaves`.
pub data Passage { train: Name, direction: Direction, enters: Int, leaves: Int }
  where enters < leaves

pub Passage is Json

spec fn opposing_trains_never_meet(passages: [Passage]) -> Bool {
  every a in passages {
    every b in passages {
      a.direction == b.direction or a.leaves <= b.enters or b.leaves <= a.enters
    }
  }
}

pub spec fn misses(closure: Closure, enters: Int, leaves: Int) -> Bool {
  leaves <= closure.from or closure.until <= enters
}

// A train may follow another onto the track, but can't catch up with it.
spec fn keeps_gap(
  ahead: Passage,
  direction: Direction,
  enters: Int,
  leaves: Int,
  gap: Int,
) -> Bool {
  if ahead.direction == direction {
    ahead.enters + gap <= enters and ahead.leaves + gap <= leaves
  } else {
    ahead.leaves + gap <= enters
  }
}

// The same gap, for a train that goes first.
spec fn leaves_gap(
  behind: Passage,
  direction: Direction,
  enters: Int,
  leaves: Int,
  gap: Int,
) -> Bool {
  if behind.direction == direction {
    enters + gap <= behind.enters and leaves + gap <= behind.leaves
  } else {
    leaves + gap <= behind.enters
  }
}

pub type Track {
  pub readonly headway: Headway,
  pub readonly closures: List<Closure>,  // These may overlap.
  pub readonly passages: List<Passage> = [],
}
  claim opposing_trains_never_meet(@passages)
  claim every passage in @passages {
    every closure in @closures { misses(closure, passage.enters, passage.leaves) }
  }
  claim every j in 0..@passages.size {
    every i in 0..j {
      keeps_gap(
        @passages[i],
        @passages[j].direction,
        @passages[j].enters,
        @passages[j].leaves,
        @headway,
      )
    }
  }
  claim every j in 0..@closures.size {
    every i in 0..j { @closures[i].from <= @closures[j].from }
  }

// Returns the track of this name, with no trains yet, and those of the closures that are its own.
pub fn Track.new(name: Str, closures: [Closure], headway: Headway) -> Track {
  claim every closure in closures { closure.track != name or result.closures.has(closure) }
  claim every closure in result.closures { closure.track == name and closures.has(closure) }
  claim result.headway == headway and result.passages.is_empty()

  own = closures.filter(closure => closure.track == name)
  Track { headway, closures: own.sorted_by(closure => closure.from) }
}

// Whether a train could enter at this minute, without moving any that has been given the track.
pub spec fn Track.has_room(self, direction: Direction, enters: Int, minutes: Int) -> Bool {
  leaves = enters + minutes
  is_open = every closure in @closures { misses(closure, enters, leaves) }
  is_open and every other in @passages {
    keeps_gap(other, direction, enters, leaves, @headway)
      or leaves_gap(other, direction, enters, leaves, @headway)
  }
}

// Returns the first minute, from `ready` on, at which a train can start a trip of this length.
pub fn Track.next_slot(self, direction: Direction, ready: Int, minutes: Length) -> Int {
  claim result >= ready and @has_room(direction, result, minutes)

  // No train waits longer than it has to.
  claim every sooner in ready..result { not @has_room(direction, sooner, minutes) }

  var enters = ready
  if @passages.last() is some(ahead) {
    is_following = ahead.direction == direction
    clear = if is_following { max(ahead.enters, ahead.leaves - minutes) } else { ahead.leaves }
    enters = max(enters, clear + @headway)
  }

  for closure in @closures {
    if enters + minutes <= closure.from { break }
    enters = max(enters, closure.until)
  }

  enters
}

// Gives the train the next slot.
pub fn Track.admit(edit self, train: Name, direction: Direction, ready: Int, minutes: Length) {
  claim @closures == old @closures and @headway == old @headway
  claim @passages.last() is some(added)
    and @passages == old @passages + [added]
    and added.train == train
    and added.direction == direction
    and added.enters == (old self).next_slot(direction, ready, minutes)
    and added.leaves == added.enters + minutes

  enters = @next_slot(direction, ready, minutes)
  @passages.push(Passage { train, direction, enters, leaves: enters + minutes })
}
