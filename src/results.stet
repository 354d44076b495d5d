// The routes that show a tender's ranking, and the plans and disruption behind it.
import error
import json { Json }
import server/http { Request, SignedIn }
import server/verbs { Verbs }
import ./disruption { Disruption }
import ./lookups
import ./money { Money }
import ./plans { Closures }
import ./ranking { Score }
import ./state { Bid, database, State }

pub fn add_routes(edit router: http.Router<Text>) {
  router.read("GET /tenders/:id/ranking", show_ranking)
  router.read("GET /tenders/:id/ranking/:rank", show_bid)
}

pub data Place { rank: Int, contractor: Text, price: Money, disruption: Money, total: Money }

pub data RankingView { winner: Text?, ranking: List<Place> }
pub RankingView is Json { writes_null = true }

fn show_ranking(_: SignedIn<Text>, request: Request, id: Str) -> RankingView {
  database.read(request, state => ranking_reply(state, id))
}

pub fn ranking_reply(state: State, id: Str) -> RankingView {
  scores = lookups.ranking_of(state, id)
  var places = List<Place>()
  for at, score in scores {
    Score { contractor, price, disruption, .. } = score
    places.push(Place { rank: at + 1, contractor, price, disruption, total: score.total() })
  }

  RankingView { winner: scores.first()?.contractor, ranking: places }
}

pub data JudgedBid is Json {
  contractor: Text,
  price: Money,
  closures: Closures,
  sealed_at: Moment,
  disruption: Disruption,
  total: Money,
}

pub type Rank = Int where it >= 1

fn show_bid(_: SignedIn<Text>, request: Request, id: Str, rank: Rank) -> JudgedBid {
  database.read(request, state => judged_bid_reply(state, id, rank))
}

pub fn judged_bid_reply(state: State, id: Str, rank: Rank) -> JudgedBid {
  score = error.found(lookups.ranking_of(state, id).get(rank - 1))
  (bid, disruption) = lookups.ranked_bid(state, id, score)
  Bid { contractor, price, closures, sealed_at } = bid
  JudgedBid { contractor, price, closures, sealed_at, disruption, total: score.total() }
}
