import ./samples { closed }

// The slot on a track that an outbound train holds from 100 to 110, with a headway of 2.
fn slot_after_a_train(direction: Direction, ready: Int, minutes: Length) -> Int {
  var track = Track("T", [], 2)
  _ = track.admit("first", :outbound, 100, 10)
  track.next_slot(direction, ready, minutes)
}

test slot_after_a_train {
  :inbound, 100, 10  => 112
  :inbound, 113, 10  => 113
  :outbound, 100, 10 => 102
  :outbound, 100, 30 => 102
  :outbound, 100, 4  => 108
}

// The slot on a track that outbound trains hold for 100-110 and 130-140, with a headway of 2.
fn slot_among_trains(direction: Direction, ready: Int, minutes: Length) -> Int {
  var track = Track("T", [], 2)
  for enters in [130, 100] { _ = track.admit("other", :outbound, enters, 10) }
  track.next_slot(direction, ready, minutes)
}

test slot_among_trains {
  :inbound, 88, 10  => 88
  :inbound, 89, 10  => 112
  :inbound, 89, 16  => 112
  :inbound, 89, 17  => 142
  :outbound, 98, 10 => 98
  :outbound, 99, 5  => 107
  :outbound, 98, 11 => 102
  :outbound, 98, 36 => 102
  :outbound, 98, 37 => 132
}

fn slot_among_closures(ready: Int, minutes: Length) -> Int {
  closures = [
    closed("T", 130, 150),
    closed("U", 0, 999),
    closed("T", 100, 120),
    closed("T", 135, 140),
  ]
  Track("T", closures, 2).next_slot(:outbound, ready, minutes)
}

test slot_among_closures {
  90, 10  => 90
  91, 10  => 120
  91, 11  => 150
  150, 10 => 150
}

test "a search that stops short can be taken up again, and finds the same slot" {
  var track = Track("T", [closed("T", 50, 60), closed("T", 140, 150)], 2)
  for enters in [100, 115, 130] { _ = track.admit("other", :outbound, enters, 10) }

  paused = track.next_slot(:inbound, 95, 10, latest: each(95..150))
  expect track.next_slot(:inbound, paused, 10) == 150
  expect track.next_slot(:inbound, 95, 10, latest: 100) == 112
}
