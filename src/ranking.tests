fn score(name: Str, price: Money, disruption: Money, minute: Int = 0) -> Score {
  Score {
    bidder: name,
    contractor: name,
    price,
    disruption,
    sealed_at: Moment.epoch() + 1m * minute,
  }
}

fn order(scores: [Score]) -> Text { rank(scores).map(it => it.contractor).join(" ") }

test "the cheapest repair isn't always the best" {
  expect order([score("ann", 900, 200), score("bo", 1000, 0), score("cy", 950, 50.01)])
    == "bo cy ann"
  expect order([]) == ""
}

test "a tie goes to less disruption, then to the earlier bid, then by name" {
  expect order([score("ann", 900, 100, 0), score("bo", 1000, 0, 1)]) == "bo ann"
  expect order([score("ann", 1000, 0, 1), score("bo", 1000, 0, 0)]) == "bo ann"
  expect order([score("bo", 1000, 0), score("ann", 1000, 0)]) == "ann bo"
}

// The amounts are small, so that there are many ties.
type Amount = Int where 0 <= it <= 3
type Amounts = (Amount, Amount)

test "a place is where a bid that was sealed last would be ranked" (
  bids: List<Amounts>,
  tried: Amounts,
) {
  scores = bids.map(((price, disruption)) => score("bo", Money(price), Money(disruption)))
  last = score("ann", Money(tried.0), Money(tried.1), minute: 1)
  place = place_among(rank(scores), last.total(), last.disruption)
  expect rank(scores + [last])[place - 1] == last
}
