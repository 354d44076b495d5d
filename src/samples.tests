// The railway that most tests use: Ash - Birch - Cedar, with two tracks in each section.
import json
import ./plans { Closure, ClosureTime }
import ./terms { Name, Terms }

pub const terms_json: Str = embed "../example/terms.json"

pub fn terms() -> Terms {
  json.decode<Terms>(terms_json) catch _ { panic("the sample is valid") }
}

pub fn closed(track: Name, from: ClosureTime, until: ClosureTime) -> Closure {
  Closure { track, from, until }
}
