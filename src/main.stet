// A service that ranks sealed track repair bids by price plus disruption to the timetable.
// NOTES.md lists the rules that must always hold.

import cores
import settings
import system
import server/auth
import server/config
import server/http
import server/members
import server/private_rows
import server/saved_state
import ./accounts
import ./access
import ./bids
import ./bills
import ./closing
import ./contractors
import ./privacy
import ./results
import ./state { database, division_role }
import ./tenders
import ./trials

// Nothing else can look inside a bid or a bill, whichever route is added later.
claim never uses private_rows.read_as except [
  access.own_bid,
  access.opened_bid,
  access.report,
  state.State.rules,
]

fn add_routes(edit router: http.Router<Text>) {
  accounts.add_routes(edit router)
  contractors.add_routes(edit router)
  tenders.add_routes(edit router)
  trials.add_routes(edit router)
  bids.add_routes(edit router)
  results.add_routes(edit router)
  bills.add_routes(edit router)
  closing.add_job(edit router)
  router.health("/healthz", () => true)
}

fn sign_in(request: http.SignInRequest) -> auth.SignIn<Text> {
  members.identify_caller(request, database.members())
}

fn main() {
  system.private_file_modes()  // so that this machine's other users can't read sealed bids
  host = settings.host("HOST") else "127.0.0.1"
  port = settings.port("PORT") else 8080
  http_config = http.Config { max_body: 65_536, staff_role: division_role, logged_params: ["id"] }

  // Check the settings first, since opening the data may upgrade it, and that can't be undone.
  http_config.validate(host)
  with saved_state.Store = database.open() {
    accounts.set_up_division()
    cores.each(config.core_count(port), _ => {
      http.serve(
        host,
        port,
        http_config,
        sign_in,
        http.coded_errors,
        add_routes,
        store: database.upkeep(),
      )
    })
  }
}
