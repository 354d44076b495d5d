import ./samples
import ./state { Stage }
import ./terms { Leg, Train }

fn shown_as(stage: Stage) -> Text {
  view("t", Tender { title: "Rails", closes_at: Moment.epoch(), stage }).stage
}

test shown_as {
  :bidding    => "bidding"
  :judging(2) => "judging"
  :ranked([]) => "ranked"
  :canceled   => "canceled"
}

type Day = Int where 0 <= it <= 3
type Nudge = Int where -1 <= it <= 1

// The trains are in any order, and each sets out within a minute of a midnight, and runs past it.
test "terms are accepted just if some train sets out on the window's last day or later" (
  runs: List<(Day, Nudge)>,
  ends: (Day, Nudge),
) {
  var terms = Terms { ..samples.terms_until(1440 * (ends.0 + 1) + ends.1), timetable: [] }
  var days = Set<Int>(), days_with_trains = 0
  for (day, nudge) in runs {
    if not days.add(day) { continue }
    departs = 1440 * (day + 1) + nudge
    legs = List.filled_by(2, i => Leg { departs: departs + 10 * i, arrives: departs + 10 * i + 9 })
    terms.timetable.push(Train { name: "L{day}", class: "local", from: "Ash", to: "Cedar", legs })
    days_with_trains = max(days_with_trains, if nudge < 0 { day + 1 } else { day + 2 })
  }

  days_in_window = if ends.1 > 0 { ends.0 + 2 } else { ends.0 + 1 }
  if runs.is_empty() or days_in_window <= days_with_trains {
    check_terms(terms)
  } else {
    expect check_terms(terms) fails e and error.field_of(e) == "terms.window.until"
  }
}
