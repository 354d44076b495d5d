import ./samples { closed }
import ./terms { Window }

// The sample needs AB1 for 120 minutes, in closures of at least 60.
fn refusal(plan: Closures, terms: Terms = samples.terms()) -> Text {
  check_plan(terms, plan) catch e { return e.public_message() }
  ""
}

const omits_work = "closures: work[0] needs 120 minutes, in closures of at least 60"

test "the work may be done at once or in shifts, and its track closed for longer than it needs" {
  expect refusal([closed("AB1", 0, 120)]) == ""
  expect refusal([closed("AB1", 1380, 1440), closed("AB1", 0, 60)]) == ""
  expect refusal([closed("AB1", 0, 60), closed("AB1", 60, 120), closed("AB1", 200, 209)]) == ""
  expect refusal([closed("AB1", 0, 1440)]) == ""
}

test "a plan that omits required work is rejected" {
  expect refusal([]) == omits_work
  expect refusal([closed("AB1", 0, 119)]) == omits_work
  expect refusal([closed("AB2", 0, 120)]) == omits_work
  expect refusal([closed("AB1", 0, 100), closed("AB1", 200, 259)]) == omits_work
}

test "every job has to be done" {
  var terms = samples.terms()
  terms.work.push(Job { track: "BC2", minutes: 5, shortest_closure: 1 })
  expect refusal([closed("AB1", 0, 120)], terms).contains("work[1]")
  expect refusal([closed("AB1", 0, 120), closed("BC2", 0, 5)], terms) == ""
}

test "the same minutes can't be offered twice" {
  expect refusal([closed("AB1", 0, 60), closed("AB1", 59, 119)])
    .starts_with("closures[1]: overlaps")
}

test "closures are on the line and in the window" {
  terms = Terms { ..samples.terms(), window: Window { from: 10, until: 130 } }
  expect refusal([closed("AB1", 10, 130)], terms) == ""
  expect refusal([closed("AB1", 9, 130)], terms) == "closures[0]: is outside the window"
  expect refusal([closed("AB1", 10, 131)], terms) == "closures[0]: is outside the window"
  expect refusal([closed("XY1", 10, 130)], terms) == "closures[0].track: isn't on the line"
}

test "a track with no job is refused only if the plan has no other flaw" {
  (work, needless) = (closed("AB1", 0, 120), closed("AB2", 0, 9))
  expect refusal([needless, work]) == "closures[0].track: has no job in the terms"
  expect refusal([needless, closed("AB1", 0, 119)]) == omits_work
  expect refusal([needless, work, work]).starts_with("closures[2]: overlaps")
  expect refusal([needless, work, closed("XY1", 0, 9)]) == "closures[2].track: isn't on the line"
  expect refusal([needless, closed("AB1", 0, 1441)]) == "closures[1]: is outside the window"
}

const sample_tracks: List<Name> = ["AB1", "AB2", "BC1", "BC2"]

type SampleTrack = Int where 0 <= it <= 3
type FewTracks = List<SampleTrack> where it.size <= 8

test "a plan that does the work is refused at its first closure of a track with no job" (
  worked_on: FewTracks,
  closing: FewTracks,
) {
  var terms = samples.terms()
  terms.work = Set.of(worked_on)
    .map(track => Job { track: sample_tracks[track], minutes: 1, shortest_closure: 1 })
  var plan = List<Closure>()
  for at, track in closing + worked_on { plan.push(closed(sample_tracks[track], at, at + 1)) }

  expect refusal(plan, terms) == match closing.find_where(track => not worked_on.has(track)) {
    some(at) => "closures[{at}].track: has no job in the terms"
    none => ""
  }
}
