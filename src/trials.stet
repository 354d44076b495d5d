// The routes that run the trains through any closures and save nothing. The division can try its
// terms before publishing, a contractor can price a plan before bidding, and anyone can check a
// ranking or a bill afterward.
import json { Json, RawJson }
import server/http { Later, Request, SignedIn, Staff }
import server/verbs { Verbs }
import ./disruption { Disruption }
import ./limits { cpu_to_run_trains, max_closures_bytes, max_tender_bytes }
import ./lookups
import ./money { Money, Price }
import ./plans { AnyClosures }
import ./ranking { place_among, Score }
import ./running { run_trains }
import ./state { database, State }
import ./terms { max_closures, Terms }
import ./track { Passage }

pub fn add_routes(edit router: http.Router<Text>) {
  router.with(http.Options { max_body: max_closures_bytes, cpu: cpu_to_run_trains }, group => {
    group.read("POST /tenders/:id/trial", try_closures)
  })

  max_body = max_tender_bytes + max_closures_bytes
  router.with(http.Options { max_body, cpu: cpu_to_run_trains }, group => {
    // allow(mass-assignment): the division sets every field of its terms, and none is saved.
    group.read("POST /trial", try_terms)
  })
}

pub data Trial { closures: AnyClosures, price: Price? = none }
pub Trial is Json { null_is_none = false }

// `total` and `rank` are left out unless the trial has a price. A `rank` of `some(none)` is null.
pub data TrialResult is Json {
  disruption: Disruption,
  tracks: Map<Text, List<Passage>>,
  total: Money? = none,
  rank: Int?? = none,
}

fn try_closures(_: SignedIn<Text>, request: Request, id: Str, trial: Trial) -> TrialResult {
  database.read(request, state => trial_reply(state, id, trial))
}

pub fn trial_reply(state: State, id: Str, trial: Trial) -> TrialResult {
  claim if succeeds {
    match trial.price {
      none => result.total is none and result.rank is none
      some(price) => result.rank is not none
        and result.total
          == price
            + result.disruption.delays.sum(it => it.charge)
            + result.disruption.cancellations.sum(it => it.charge)
    }
  }

  claim if succeeds and trial.price is not none {
    (result.rank is some(some(_)))
      == (state.tenders.row(id)?.stage is some(:ranked(_))
        and trial.closures.size <= 1000
        and state.terms.row(id) is some(published)
        and plans.is_fair(published, trial.closures))
  }

  claim if succeeds and result.rank is some(some(rank)) {
    state.tenders.row(id)?.stage is some(:ranked(scores))
      and result.total is some(total)
      and rank == place_among(scores, total, result.disruption.charge)
  }

  terms = lookups.terms_of(state, id)
  tried = run_trial(terms, trial.closures)
  price = trial.price else return tried

  total = price + tried.disruption.charge
  place = rivals(state, id, terms, trial.closures)
    .map(scores => place_among(scores, total, tried.disruption.charge))
  TrialResult { ..tried, total, rank: some(place) }
}

// The bids that these closures would be placed among, or none if they get no place. That takes a
// ranking, since a few trials at different prices would give away the totals of sealed bids.
fn rivals(state: State, id: Str, terms: Terms, closures: AnyClosures) -> List<Score>? {
  some(:ranked(scores)) = state.tenders.get(id)?.stage else return none
  if closures.size <= max_closures and plans.is_acceptable(terms, closures) { scores } else { none }
}

// One body is read as each of these in turn, so that no flaw in the closures, not even one that
// gets 400, is reported before a flaw in the terms.
data TermsPart is Json { terms: Terms, closures: RawJson? }
data ClosuresPart is Json { terms: RawJson, closures: AnyClosures }

fn try_terms(
  _: Staff<Text>,
  request: Request,
  rest: Later<ClosuresPart>,
  draft: TermsPart,
) -> TrialResult {
  claim before run_trial(terms, _) { terms.may_be_published() }

  request.compute(() => draft.terms.check())
  closures = rest.read().closures
  request.compute(() => run_trial(draft.terms, closures))
}

fn run_trial(terms: Terms, closures: AnyClosures) -> TrialResult {
  plans.check_closures(terms, closures)
  run = run_trains(terms, closures)
  TrialResult {
    disruption: Disruption.of(terms, run.outcomes),
    tracks: Map.of_pairs(run.tracks.map((name, used) => (name, used.passages_in_order()))),
  }
}
