import ./samples { closed }

// The slot on a track that an outbound train holds from 100 to 110, with a headway of 2.
fn slot_after_a_train(direction: Direction, ready: Int, minutes: Length) -> Int {
  var track = Track("T", [], 2)
  track.admit("first", :outbound, 100, 10)
  track.next_slot(direction, ready, minutes)
}

test slot_after_a_train {
  :inbound, 100, 10  => 112
  :inbound, 113, 10  => 113
  :outbound, 100, 10 => 102
  :outbound, 100, 30 => 102
  :outbound, 100, 4  => 108
}

fn slot_among_closures(ready: Int, minutes: Length) -> Int {
  closures = [
    closed("T", 130, 150),
    closed("U", 0, 999),
    closed("T", 100, 120),
    closed("T", 135, 140),
  ]
  Track("T", closures, 2).next_slot(:outbound, ready, minutes)
}

test slot_among_closures {
  90, 10  => 90
  91, 10  => 120
  91, 11  => 150
  150, 10 => 150
}
