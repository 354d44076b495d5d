// The largest body that each route takes.
import json
import server/scenarios { Reply }
import ../samples { at_night }
import ./steps { close, contractor, from_now, log_in, publish, refusal_code, with_server }

with scenarios

const mebibyte = 1 << 20

// Pads a good body with spaces to the limit, and then to one byte more.
fn expect_limit(send: fn(Text) -> Reply, body: json.Writer, limit: Size, status: Int) {
  padded = body.finish().pad_end(limit)
  expect send(padded).status() == status
  expect refusal_code(send(padded + " ")) == "413 too_large"
}

test "a bid, a tender's trial and a report may each be 1 MiB" {
  with_server(() => {
    division = log_in("division")
    (ann, tender) = (contractor(division, "ann"), publish(division))
    plan = json.object().put("closures", at_night)
    expect_limit(body => ann.put("{tender}/bid", body), plan.put("price", 900), mebibyte, 200)
    expect_limit(body => ann.post("{tender}/trial", body), plan, mebibyte, 200)

    close(division, tender)
    expect_limit(body => division.put("{tender}/actual", body), plan, mebibyte, 200)
  })
}

test "a tender may be 16 MiB, and a trial of its terms 17" {
  set_time_limit(2m)
  with_server(() => {
    (division, terms) = (log_in("division"), json.object().put("terms", samples.terms()))
    tender = terms.put("title", "New rails").put("closes_at", from_now(1h))
    expect_limit(body => division.post("/tenders", body), tender, 16 * mebibyte, 201)

    tried = terms.put("closures", at_night)
    expect_limit(body => division.post("/trial", body), tried, 17 * mebibyte, 200)
  })
}
