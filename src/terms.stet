// What a division publishes: its line, timetable and charges, and the work that it wants done.
part checking_terms, sound_terms

import error
import json { Json }
import ./money { PerMinute, PerTrain }
import ./running { run_trains }

const day = 24 * 60
pub const year = 366 * day

// Every time in a timetable or a plan counts minutes from the terms' `starts_at`, for up to a year.
pub type Minute = Int where 0 <= it <= year
pub type Length = Int where 1 <= it <= year
pub type Headway = Int where 1 <= it <= 60
pub type Wait = Int where 0 <= it <= day
pub type Priority = Int where 0 <= it <= 9

pub type Name = Text where 1 <= it.size <= 64

// The stretch between two neighboring stations. Any of its tracks can be used in both directions.
pub data Section { from: Name, to: Name, tracks: List<Name> }
  where 1 <= tracks.size <= 8, "must have 1 to 8 tracks"

// A train's trip over one section.
pub data Leg { departs: Minute, arrives: Minute }
  where departs < arrives, "must arrive after it departs"

pub data Train { name: Name, class: Name, from: Name, to: Name, legs: List<Leg> }

// The terms for one class of train. What the division left out stays none, so that it isn't shown.
pub data ClassTerms {
  per_minute: PerMinute,
  cancellation: PerTrain,
  priority: Priority? = none,  // The highest goes first, and none counts as 0.
  longest_wait: Wait? = none,  // in place of the tender's
}

pub ClassTerms is Json { null_is_none = false }

// The track has to be closed for `minutes` in all. Closures under `shortest_closure` don't count.
pub data Job { track: Name, minutes: Length, shortest_closure: Length }

pub data Window { from: Minute, until: Minute } where from < until, "must end after it begins"

pub type Line = List<Section> where 1 <= it.size <= 200
pub type Timetable = List<Train> where it.size <= 10_000

pub const max_closures = 1_000

pub data Terms {
  starts_at: Moment,
  line: Line,
  timetable: Timetable,
  headway: Headway,                // the least gap between two trains on one track
  longest_wait: Wait,              // A train that would wait longer, in all, is canceled.
  charges: Map<Text, ClassTerms>,  // by class of train
  overrun_fee: PerMinute,
  work: List<Job>,
  window: Window,  // when tracks may be closed
}

pub Terms is Json

// The terms have to have passed `check`.
pub fn Terms.class_of(self, train: Train) -> ClassTerms {
  @charges.get(train.class) else panic("the terms were checked")
}

pub fn Terms.longest_wait_for(self, class: ClassTerms) -> Wait {
  class.longest_wait else @longest_wait
}

// An outbound train meets the sections in the order that the line lists them.
pub type Direction = outbound | inbound

// The station where a train waits for this section.
pub fn Section.entrance(self, direction: Direction) -> Name {
  match direction {
    :outbound => @from
    :inbound => @to
  }
}

pub data Route { direction: Direction, first_section: Size }

pub fn Route.section_of(self, leg: Size) -> Int {
  match @direction {
    :outbound => @first_section + leg
    :inbound => @first_section - leg
  }
}

// The line's stations are numbered from 0, and section n leads from station n to station n + 1.
spec fn Terms.is_station(self, number: Int, name: Str) -> Bool {
  if number == 0 { @line[0].from == name } else { @line.get(number - 1)?.to == name }
}

// Returns none unless the train has one leg for each section between two stations of the line.
pub fn Terms.route(self, train: Train) -> Route? {
  claim if result is some(Route { direction, first_section }) {
    match direction {
      :outbound => @is_station(first_section, train.from)
        and @is_station(first_section + train.legs.size, train.to)
      :inbound => @is_station(first_section + 1, train.from)
        and @is_station(first_section + 1 - train.legs.size, train.to)
    }
  }

  from = try @station_number(train.from)
  to = try @station_number(train.to)
  if from == to or (to - from).abs() != train.legs.size { return none }
  if from < to {
    Route { direction: :outbound, first_section: from }
  } else {
    Route { direction: :inbound, first_section: from - 1 }
  }
}

fn Terms.station_number(self, station: Str) -> Size? {
  if station == @line[0].from { return 0 }
  (try @line.find_where(section => section.to == station)) + 1
}

pub fn Terms.tracks(self) -> Set<Text> { Set.of(@line.flat_map(section => section.tracks)) }

// The refusal for input that's well formed, but whose parts don't fit together.
pub fn flaw(
  field: Str,
  take reason: error.Sentence,
  code: error.Sentence = "invalid",
) -> error.Error {
  error.with_field(error.new(422, reason, code), field)
}
