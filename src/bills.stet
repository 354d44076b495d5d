// The routes by which the division reports what was really closed, and the winner is billed.
import error
import json { Json }
import server/http { Request, Response, SignedIn, Staff }
import server/private_rows { Private }
import server/verbs { Verbs }
import ./access
import ./disruption { Disruption }
import ./limits { cpu_to_run_trains, max_closures_bytes }
import ./lookups
import ./money { Money }
import ./overruns { Bill, bill_for }
import ./plans { AnyClosures, Closure }
import ./ranking { Score }
import ./state { database, Report, State }

pub fn add_routes(edit router: http.Router<Text>) {
  router.with(http.Options { max_body: max_closures_bytes, cpu: cpu_to_run_trains }, group => {
    group.write("PUT /tenders/:id/actual", report_closures)
  })

  router.read("GET /tenders/:id/bill", show)
}

pub data BillView is Json {
  contractor: Text,
  reported_at: Moment,
  closures: AnyClosures,
  overruns: List<Closure>,
  disruption: Disruption,
  planned_disruption: Money,
  extra_disruption: Money,
  fee: Money,
  total: Money,
}

fn view(winner: Score, report: Report) -> BillView {
  Bill { overruns, fee, disruption, extra_disruption } = report.bill
  BillView {
    contractor: winner.contractor,
    reported_at: report.reported_at,
    closures: report.closures,
    overruns,
    disruption,
    planned_disruption: winner.disruption,
    extra_disruption,
    fee,
    total: report.bill.total(),
  }
}

data NewReport is Json { closures: AnyClosures }

// A report has each of the winner's closures so far, and replaces the last one, so that no overrun
// is billed twice.
fn report_closures(division: Staff<Text>, request: Request, id: Str, new: NewReport) -> Response {
  database.write(request, division, (state, tx) => {
    winner = lookups.ranking_of(state, id).first()
      else fail error.conflict("nobody bid", code: "no_winner")
    terms = lookups.terms_of(state, id)
    plans.check_closures(terms, new.closures)

    (bid, planned) = lookups.ranked_bid(state, id, winner)
    bill = bill_for(terms, bid.closures, planned, new.closures)
    report = Report { closures: new.closures, reported_at: tx.now, bill }
    state.reports.put(id, Private(winner.bidder, report))
    http.json_of(200, view(winner, report))
  })
}

fn show(caller: SignedIn<Text>, request: Request, id: Str) -> BillView {
  database.read(request, state => bill_reply(state, caller, id))
}

pub fn bill_reply(state: State, caller: SignedIn<Text>, id: Str) -> BillView {
  report = error.found(access.report(state, caller, id))
  view(lookups.ranking_of(state, id).first() else panic("only a winner is billed"), report)
}
