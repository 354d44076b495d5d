// Puts bids in order of what they would cost the division and its passengers together.
import ./money { Money }

// `bidder` is the id of the contractor's account, and `contractor` is its name.
pub data Score {
  bidder: Text,
  contractor: Text,
  price: Money,
  disruption: Money,
  sealed_at: Moment,
}

pub fn Score.total(self) -> Money { @price + @disruption }

// Returns the best first. A tie goes to the plan that disrupts less, and then to the earlier bid.
pub fn rank(scores: [Score]) -> List<Score> {
  claim is_permutation(result, scores)
  claim every j in 0..result.size {
    every i in 0..j {
      result[i].price + result[i].disruption <= result[j].price + result[j].disruption
    }
  }

  // Nobody loses to a bid that's dearer and no kinder to passengers.
  claim if result.first() is some(winner) {
    every score in scores {
      score.price >= winner.price or score.disruption > winner.disruption
    }
  }

  scores.sorted_by(
    score => (score.total(), score.disruption, score.sealed_at, score.contractor[..])
  )
}
