// The railway that most tests use: Ash - Birch - Cedar, with two tracks in each section.
import json
import ./plans { Closure, ClosureTime }
import ./terms { Job, Leg, Minute, Name, Terms, Train, Window }

pub const terms_json: Str = embed "../example/terms.json"

pub fn terms() -> Terms {
  json.decode<Terms>(terms_json) catch _ { panic("the sample is valid") }
}

pub fn closed(track: Name, from: ClosureTime, until: ClosureTime) -> Closure {
  Closure { track, from, until }
}

// With AB1 closed, L1 takes AB2 and holds up X2. Closing AB2 as well can cancel L1, which is
// cheaper.
pub fn terms_where_closing_more_is_cheaper() -> Terms {
  sample = terms()
  (local, express) = (Leg { departs: 480, arrives: 505 }, Leg { departs: 481, arrives: 491 })
  Terms {
    ..sample,
    line: [sample.line[0]],
    timetable: [
      Train { name: "L1", class: "local", from: "Ash", to: "Birch", legs: [local] },
      Train { name: "X2", class: "express", from: "Birch", to: "Ash", legs: [express] },
    ],
    work: [
      Job { track: "AB1", minutes: 120, shortest_closure: 10 },
      Job { track: "AB2", minutes: 10, shortest_closure: 10 },
    ],
    window: Window { from: 420, until: 540 },
  }
}

// The sample with a window from minute 0, and with more locals from Ash to Birch.
pub fn terms_until(until: Minute, more_locals: [Leg] = []) -> Terms {
  var sample = Terms { ..terms(), window: Window { from: 0, until } }
  for at, leg in more_locals {
    local = Train { name: "M{at}", class: "local", from: "Ash", to: "Birch", legs: [leg] }
    sample.timetable.push(local)
  }

  sample
}
