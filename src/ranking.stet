// Puts bids in order of what they would cost the division and its passengers together.
import ./money { Money }

// `bidder` is the id of the contractor's account, and `contractor` is its name.
pub data Score {
  bidder: Text,
  contractor: Text,
  price: Money,
  disruption: Money,
  sealed_at: Moment,
}

pub fn Score.total(self) -> Money { @price + @disruption }

spec fn may_precede(a: Score, b: Score) -> Bool {
  (mine, theirs) = (a.price + a.disruption, b.price + b.disruption)
  if mine != theirs { return mine < theirs }
  if a.disruption != b.disruption { return a.disruption < b.disruption }
  if a.sealed_at != b.sealed_at { return a.sealed_at < b.sealed_at }
  a.contractor <= b.contractor
}

// The lowest total is first. A tie goes to less disruption, the earlier seal, and then the name.
pub spec fn is_in_order(scores: [Score]) -> Bool {
  every j in 0..scores.size {
    every i in 0..j { may_precede(scores[i], scores[j]) }
  }
}

// Returns the best first.
pub fn rank(scores: [Score]) -> List<Score> {
  claim is_permutation(result, scores)
  claim is_in_order(result)

  // Nobody loses to a bid that's dearer and no kinder to passengers.
  claim if result.first() is some(winner) {
    every score in scores {
      score.price >= winner.price or score.disruption > winner.disruption
    }
  }

  scores.sorted_by(
    score => (score.total(), score.disruption, score.sealed_at, score.contractor[..])
  )
}

pub spec fn is_beaten(score: Score, total: Money, disruption: Money) -> Bool {
  theirs = score.price + score.disruption
  total < theirs or (total == theirs and disruption < score.disruption)
}

// The place that one more bid would take, where 1 wins. It goes behind any bid that it ties with.
pub fn place_among(scores: [Score], total: Money, disruption: Money) -> Int {
  claim 1 <= result <= scores.size + 1

  // Nobody is told that they'd win unless they beat every bid, and whoever does is told so.
  claim (result == 1) == every score in scores { is_beaten(score, total, disruption) }

  // In a ranking, the bids that it beats are just those from its place on.
  claim if is_in_order(scores) {
    every at, score in scores { is_beaten(score, total, disruption) == (at + 1 >= result) }
  }

  1 + scores.count(score => (score.total(), score.disruption) <= (total, disruption))
}
