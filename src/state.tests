// These tests break each rule in `State.rules` on purpose. The routes never do, so nothing else
// would notice if a rule were weakened or removed.
import ./samples

const closes_at = Moment.epoch() + 1h
const early = closes_at - 1ms

fn published() -> State {
  var state = State {}
  state.tenders.insert("t", Tender { title: "Rails", closes_at })
  state.terms.insert("t", samples.terms())
  state
}

// Returns the name of the rule that this edit breaks, or "" if it's allowed.
fn broken_rule(before: State, user: Str, now: Moment, make_edit: fn(edit State)) -> Text {
  role = if user == "division" { division_role } else { 0 }
  var after = copy before, tx = saved_state.fake_tx(user, now, role)
  make_edit(edit after)
  saved_state.run_rules(before, after, edit tx)
  if tx.broken_rule is some(e) { "{e.text()}" } else { "" }
}

test "only the division publishes a tender" {
  expect broken_rule(State {}, "division", early, state => state = published()) == ""
  expect broken_rule(State {}, "ann", early, state => state = published()).contains("publishes")
}

test "published terms never change" {
  emptied = Terms { ..samples.terms(), timetable: [] }
  expect broken_rule(published(), "division", early, state => state.terms.put("t", emptied))
    .contains("never change")
  expect broken_rule(published(), "division", early, state => state.terms.remove("t"))
    .contains("never change")
}

fn approve(edit state: State, name: Str) { state.contractors.put(name, Contractor { name }) }

test "only the division approves a contractor" {
  expect broken_rule(State {}, "division", early, state => approve(edit state, "ann")) == ""
  expect broken_rule(State {}, "ann", early, state => approve(edit state, "ann"))
    .contains("approves")
}
