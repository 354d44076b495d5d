// The terms and closures that tests share. Most use the railway in example/terms.json, which is
// Ash - Birch - Cedar with two tracks in each section. The express X1 crosses Ash - Birch from 480
// to 490, and the local L2 comes back over it from 485 to 500.
import json
import ./plans { Closure, ClosureTime }
import ./terms { Job, Leg, Minute, Name, Priority, Terms, Train, Window }

pub const terms_json: Str = embed "../example/terms.json"

pub fn terms() -> Terms {
  json.decode<Terms>(terms_json) catch _ { panic("the sample is valid") }
}

pub fn closed(track: Name, from: ClosureTime, until: ClosureTime) -> Closure {
  Closure { track, from, until }
}

// Each of these does the sample's work.
pub const at_night = [closed("AB1", 0, 120)]
pub const in_the_peak = [closed("AB1", 420, 540)]  // This holds L2 for 7 minutes, for 143.50.
pub const on_the_second_day = [closed("AB1", 1860, 1980)]  // This is after the sample's window.

pub const no_closures: List<Closure> = []
pub const no_disruption = `{"delays":[],"cancellations":[],"charge":0.00}`

pub fn leg(departs: Minute, arrives: Minute) -> Leg { Leg { departs, arrives } }

pub fn ash_to_birch(name: Name, class: Name, departs: Minute, arrives: Minute) -> Train {
  Train { name, class, from: "Ash", to: "Birch", legs: [leg(departs, arrives)] }
}

pub fn birch_to_ash(name: Name, class: Name, departs: Minute, arrives: Minute) -> Train {
  Train { ..ash_to_birch(name, class, departs, arrives), from: "Birch", to: "Ash" }
}

// The sample with a line that ends at Birch, and with just these trains.
pub fn terms_on_one_section(trains: [Train]) -> Terms {
  sample = terms()
  Terms { ..sample, line: [sample.line[0]], timetable: trains }
}

// The local L1 is due over the one section from 100 to 130, and these trains run beside it.
pub fn terms_with_expresses(expresses: [Train]) -> Terms {
  terms_on_one_section([ash_to_birch("L1", "local", 100, 130)] + expresses)
}

// If the expresses choose first, they take a track each and leave none for the local.
pub fn terms_with_two_expresses(priority: Priority?) -> Terms {
  var sample = terms_with_expresses([
    ash_to_birch("X2", "express", 105, 115),
    birch_to_ash("X3", "express", 118, 128),
  ])

  sample.charges["express"].priority = priority
  sample
}

// With AB1 closed, L1 takes AB2 and holds up X2. Closing AB2 as well can cancel L1, which is
// cheaper.
pub fn terms_where_closing_more_is_cheaper() -> Terms {
  trains = [ash_to_birch("L1", "local", 480, 505), birch_to_ash("X2", "express", 481, 491)]
  Terms {
    ..terms_on_one_section(trains),
    work: [
      Job { track: "AB1", minutes: 120, shortest_closure: 10 },
      Job { track: "AB2", minutes: 10, shortest_closure: 10 },
    ],
    window: Window { from: 420, until: 540 },
  }
}

// With AB1 closed, L2 takes AB2 just before X1 is due. X1 is then canceled, unless it has priority.
pub fn terms_with_slow_local(express_priority: Priority? = none) -> Terms {
  var sample = terms()
  sample.timetable[1].legs = [leg(460, 473), leg(479, 509)]
  sample.charges["express"].priority = express_priority
  sample
}

// What the slow local costs if it's held until X1 has gone.
pub const l2_held_for_x1 =
  `{"delays":[{"train":"L2","minutes":13,"charge":266.50}],"cancellations":[],"charge":266.50}`

// With AB1 closed, L2 takes AB2 at 479 and holds up X1. It leaves Cedar at 400, so closing Birch -
// Cedar then cancels it, and doesn't touch X1.
pub fn terms_with_early_local() -> Terms {
  var sample = terms()
  sample.timetable[1].legs = [leg(400, 410), leg(479, 500)]
  sample
}

// The sample with a window from minute 0, and with any more trains.
pub fn terms_until(until: Minute, more_trains: [Train] = []) -> Terms {
  sample = terms()
  Terms { ..sample, timetable: sample.timetable + more_trains, window: Window { from: 0, until } }
}

// The window is the whole of the 366 days, so the last of them has a train.
pub fn terms_for_a_year() -> Terms {
  terms_until(527_040, [ash_to_birch("L3", "local", 526_000, 526_010)])
}

// The sample with the field at this path set to any JSON, even a value that Terms can't hold.
pub fn terms_where(path: Str, value_json: Str) -> json.Tree {
  var sample = json.Tree.read_json(terms_json) else panic("the sample is JSON")
  value = json.Tree.read_json(value_json) else panic("the value isn't JSON")
  if not sample.put_at(path.split('.').list(), value) { panic("the sample has no such place") }
  sample
}
