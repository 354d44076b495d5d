// The route that runs the trains through any closures and saves nothing. A contractor can price a
// plan with it before bidding, and anyone can check a ranking or a bill afterward.
import json { Json }
import server/http { Request, SignedIn }
import server/verbs { Verbs }
import ./disruption { Disruption }
import ./plans { ActualClosures }
import ./running { run_trains }
import ./state { database, State }
import ./track { Passage }

pub fn add_routes(edit router: http.Router<Text>) {
  router.with(http.Options { max_body: 1 << 20, cpu: 2s }, group => {
    group.read("POST /tenders/:id/trial", try_closures)
  })
}

pub data Trial is Json { closures: ActualClosures }
pub data TrialResult is Json { disruption: Disruption, tracks: Map<Text, List<Passage>> }

fn try_closures(_: SignedIn<Text>, request: Request, id: Str, trial: Trial) -> TrialResult {
  database.read(request, state => trial_reply(state, id, trial))
}

pub fn trial_reply(state: State, id: Str, trial: Trial) -> TrialResult {
  terms = state.terms_of(id)
  plans.check_closures(terms, trial.closures)
  run = run_trains(terms, trial.closures)
  TrialResult {
    disruption: Disruption.of(terms, run.outcomes),
    tracks: Map.of_pairs(run.tracks.map((name, used) => (name, used.passages))),
  }
}
