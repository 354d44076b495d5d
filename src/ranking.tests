fn score(name: Str, price: Money, disruption: Money, minute: Int = 0) -> Score {
  Score {
    bidder: name,
    contractor: name,
    price,
    disruption,
    sealed_at: Moment.epoch() + 1m * minute,
  }
}

fn order(scores: [Score]) -> Text { rank(scores).map(it => it.contractor).join(" ") }

test "the cheapest repair isn't always the best" {
  expect order([score("ann", 900, 200), score("bo", 1000, 0), score("cy", 950, 50.01)])
    == "bo cy ann"
  expect order([]) == ""
}

test "a tie goes to less disruption, then to the earlier bid, then by name" {
  expect order([score("ann", 900, 100, 0), score("bo", 1000, 0, 1)]) == "bo ann"
  expect order([score("ann", 1000, 0, 1), score("bo", 1000, 0, 0)]) == "bo ann"
  expect order([score("bo", 1000, 0), score("ann", 1000, 0)]) == "ann bo"
}
