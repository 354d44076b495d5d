// The scenes that try every route at once, for leaks, for access and for broken rules. Those about
// one subject are in scenes/, with the steps that they all share.
import server/access_test { Customer }
import server/request_search
import server/scenarios { anonymous, as_user }
import server/two_worlds
import ./samples { at_night, in_the_peak }
import ./scenes/steps {
  bid, change_password, close, contractor, from_now, log_in, publish, report, trial, try_terms,
  wait_for_ranking, with_server,
}
import ./terms { Terms }

with scenarios

// This runs in two worlds, and Ann bids in only one. Then the others try every route, and the test
// fails if they're sent anything different.
test "before closing, not even the division can tell that Ann has bid" {
  set_time_limit(5m)
  two_worlds.run(with_server, worlds => {
    division = log_in("division")
    (ann, bo, tender) = (contractor(division, "ann"), contractor(division, "bo"), publish(division))
    _ = bid(bo, tender, 800, in_the_peak)
    _ = worlds.secretly(
      owner: ann,
      outsiders: [bo, division, anonymous()],
      () => bid(ann, tender, 900, at_night),
    )

    for outsider in [bo, division] {
      _ = trial(outsider, tender, at_night)
      _ = trial(outsider, tender, at_night, price: 1000)
      _ = try_terms(outsider, samples.terms(), at_night)
      _ = report(outsider, tender, at_night)
      _ = change_password(outsider, "a wrong guess", "a new password")
    }
  })
}

test "a contractor who lost can't tell that the winner has been billed" {
  set_time_limit(5m)
  two_worlds.run(with_server, worlds => {
    division = log_in("division")
    (ann, bo, tender) = (contractor(division, "ann"), contractor(division, "bo"), publish(division))
    _ = (bid(ann, tender, 900, at_night), bid(bo, tender, 800, at_night))
    close(division, tender)
    _ = worlds.secretly(
      owner: division,
      outsiders: [ann],
      () => report(division, tender, in_the_peak),
    )

    _ = (ann.delete("{tender}/bid"), ann.post("{tender}/cancel", ""))
    _ = change_password(ann, "a wrong guess", "a new password")
  })
}

fn terms_with_every_field() -> Terms {
  var terms = samples.terms()
  for _, edit class in terms.charges {
    class.priority = 1
    class.longest_wait = 40
  }

  terms
}

// A contractor who has won one tender and been billed for it, and has a sealed bid on another. The
// next two tests find each route by themselves, including any that's added later.
fn set_up_customer(name: Str) -> Customer {
  division = log_in("division")
  renewed = change_password(contractor(division, name), "{name} password", "{name} password")
  (client, spare) = (as_user(name).with_login(renewed), log_in(name))
  won = publish(division, terms_with_every_field(), closes_at: from_now(5s))
  open = publish(division, terms_with_every_field(), closes_at: from_now(24h))
  for tender in [won, open] { expect bid(client, tender, 900, at_night).status() == 200 }
  _ = trial(client, open, at_night)
  _ = trial(client, open, at_night, price: 900)
  _ = try_terms(division, terms_with_every_field(), at_night)
  wait_for_ranking(client, won)
  _ = trial(client, won, at_night, price: 900)
  expect report(division, won, in_the_peak).status() == 200

  Customer {
    people: [client],
    staff: [division],
    staff_only: [
      "/contractors/*", "POST /tenders", "POST /trial", "/tenders/:id/cancel",
      "/tenders/:id/actual",
    ],
    leavers: [(spare, spare.new_request("POST", "/logout", ""))],
  }
}

test "each route keeps contractors apart" {
  set_time_limit(5m)
  access_test.run(with_server, set_up_customer, [
    // What's published is for everyone.
    :shared("GET /tenders"),
    :shared("GET /tenders/:id"),
    :shared("GET /tenders/:id/terms"),
    :shared("POST /tenders/:id/trial"),
    :shared("GET /tenders/:id/ranking/*"),
    // Several contractors bid on one tender, and each reaches only its own bid by that id.
    :shared_input("/tenders/:id/bid", "id"),
  ])
}

// This sends thousands of generated requests, and fails if one breaks a rule in state_rules.stet,
// causes a panic or gets a 500.
test "no sequence of requests breaks a rule" (seed: request_search.Seed) {
  set_time_limit(5m)
  request_search.run(with_server, seed, set_up_customer)
}
