// Changing a password, and shutting out a division whose password has leaked.
import sim
import tasks
import server/scenarios { anonymous, as_user, kill, Reply, start, TestClient, wait }
import ../samples { at_night, in_the_peak }
import ./steps {
  bid, change_password, contractor, from_now, join_as, log_in, post_tender, publish, ranked_tender,
  readme_offers, report, restart_as, session_status, sign_up, try_login, with_server,
}

with scenarios

test "a new password ends the old one and its sessions, and keeps the account's approval and bids" {
  with_server(() => {
    division = log_in("division")
    (ann, tender) = (contractor(division, "ann"), publish(division))
    sealed = bid(ann, tender, 900, at_night)
    sessions = [ann, log_in("ann")]
    expect change_password(ann, "a wrong guess", "a new password").status() == 403
    expect sessions.all(it => session_status(it) == 200)

    changed = change_password(ann, "ann password", "a new password")
    expect changed.status() == 200
    renewed = as_user("ann").with_login(changed)
    for _ in 0..2 {
      expect sessions.all(it => session_status(it) == 401)
      expect try_login("ann", "ann password").status() == 401
      expect try_login("ann", "a new password").status() == 200
      expect renewed.get("{tender}/bid").body == sealed.body
      kill()
      start([])
    }

    expect bid(renewed, tender, 800, at_night).status() == 200
  })
}

test "the division can change its password, and its first settings don't bring the old one back" {
  with_server(() => {
    leaked = log_in("division")
    changed = change_password(leaked, "division password", "a new password")
    expect changed.status() == 200
    restart_as("division")
    expect session_status(leaked) == 401
    expect try_login("division", "division password").status() == 401
    expect post_tender(as_user("division").with_login(changed), samples.terms()).status() == 201
  })
}

test "a new password needs a session, and is checked as on joining" {
  with_server(() => {
    ann = sign_up("ann")
    expect change_password(anonymous(), "ann password", "a new password").status() == 401
    for weak in ["", "short", "password", "x".repeat(4097)] {
      refused = change_password(ann, "ann password", weak)
      joined = join_as("bo", weak)
      expect refused.status() == 400 and refused.text_at("error") == joined.text_at("error")
    }

    expect ann.post("/password", `{"new_password":"a new password"}`).status() == 400
    expect session_status(ann) == 200 and try_login("ann", "ann password").status() == 200
  })
}

test "choosing an earlier password again brings back none of its sessions" {
  with_server(() => {
    first = sign_up("ann")
    second = as_user("ann").with_login(change_password(first, "ann password", "a new password"))
    expect change_password(second, "a new password", "ann password").status() == 200
    expect session_status(first) == 401 and session_status(second) == 401
  })
}

test "of two who race to change a password, one does, and a login that races them doesn't last" {
  set_time_limit(2m)
  with_server(() => {
    clients = [sign_up("ann"), log_in("ann")]
    replies = simulate(only: [], () => tasks.map_index(3, i => {
      wait(1ms * Sim.below(4))
      if i == 2 { return try_login("ann", "ann password") }
      change_password(clients[i], "ann password", "new password {i}")
    }))

    expect replies[..2].count(it => it.status() == 200) == 1
    for i, client in clients {
      expect session_status(client) == 401
      expect try_login("ann", "new password {i}").status()
        == if replies[i].status() == 200 { 200 } else { 401 }
    }

    if replies[2].status() == 200 {
      expect session_status(as_user("thief").with_login(replies[2])) == 401
    }
  })
}

test "a new division's name shuts out the old division for good, and no other name does" {
  with_server(() => {
    division = log_in("division")
    (billed, ann) = (ranked_tender(division, readme_offers), log_in("ann"))
    bill = report(division, billed, in_the_peak)
    open = publish(division, closes_at: from_now(24h))
    sealed = bid(ann, open, 900, at_night)

    restart_as("ann")
    expect post_tender(log_in("ann"), samples.terms()).status() == 403
    expect division.get("/contractors").status() == 200

    restart_as("works")
    works = log_in("works")
    for _ in 0..2 {
      expect session_status(division) == 401
      expect try_login("division", "division password").status() == 403
      expect works.get("{billed}/bill").body == bill.body
      expect ann.get("{open}/bid").body == sealed.body
      restart_as("division")
    }

    expect works.post("{open}/cancel", "").status() == 204
  })
}

test "a new division's name with a password that's refused changes no account" {
  with_server(() => {
    division = log_in("division")
    start(["DIVISION_NAME=works", "DIVISION_PASSWORD={each("short", "")}"])
    expect session_status(division) == 200

    restart_as("works")
    expect session_status(division) == 401 and log_in("works").get("/contractors").status() == 200
  })
}

test "whatever fails as a new division is added, just one of the two has access" {
  set_time_limit(2m)
  with_server(() => {
    division = log_in("division")
    simulate(() => restart_as("works"))
    restart_as("division")
    is_replaced = try_login("works", "works password").status() == 200
    expect session_status(division) == if is_replaced { 401 } else { 200 }
  })
}

// The next test takes generated steps with three names, both on the server and in a plain model.
type Person = division | works | ann
type AccountStep = join(Person) | log_in(Person) | new_password(Person) | start_as(Person)
type AccountSteps = List<AccountStep> where it.size <= 10

data Account { password: Text, is_division: Bool, is_shut_out: Bool = false }
data Session { person: Person, client: TestClient, has_ended: Bool = false }

data Accounts {
  by_person: Map<Person, Account> = Map(),
  sessions: List<Session> = [],
  passwords: List<(Person, Text)> = [],  // all that were ever offered
}

fn Accounts.begin_session(edit self, person: Person, reply: Reply) {
  @sessions.push(Session { person, client: as_user(person.name).with_login(reply) })
}

// Logs in, and returns none if the model and the server agree that the password doesn't work.
fn Accounts.log_in(edit self, person: Person, password: Str) -> TestClient? {
  reply = try_login(person.name, password)
  expect reply.status() == match @by_person.get(person) {
    some(account) if account.password == password => if account.is_shut_out { 403 } else { 200 }
    else => 401
  }

  if reply.status() != 200 { return none }
  @begin_session(person, reply)
  @sessions.last()?.client
}

fn Accounts.take_step(edit self, step: AccountStep, password: Text) {
  match step {
    :join(person) => {
      @passwords.push((person, password))
      reply = join_as(person.name, password)
      expect reply.status() == if @by_person.has(person) { 409 } else { 200 }
      if @by_person.has(person) { return }
      @by_person[person] = Account { password, is_division: false }
      @begin_session(person, reply)
    }
    :log_in(person) => _ = @log_in(person, @by_person.get(person)?.password else password)
    :new_password(person) => {
      was = copy (@by_person.get(person) else return).password
      changed = change_password(@log_in(person, was) else return, was, password)
      @passwords.push((person, password))
      @by_person[person].password = password
      for edit session in @sessions {
        if session.person == person { session.has_ended = true }
      }

      @begin_session(person, changed)
    }
    :start_as(person) => {
      @passwords.push((person, password))
      scenarios.power_loss()
      start(["DIVISION_NAME={person.name}", "DIVISION_PASSWORD={password}"])
      if @by_person.has(person) { return }
      for _, edit account in @by_person { account.is_shut_out = account.is_division }
      @by_person[person] = Account { password, is_division: true }
    }
  }
}

fn Accounts.check_sessions(self) {
  for session in @sessions {
    account = @by_person[session.person]
    expect session.client.get("/contractors").status()
      == if session.has_ended or account.is_shut_out {
        401
      } else if account.is_division {
        200
      } else {
        403
      }
  }
}

test "a password or a session works until it's replaced or shut out, and never again" (
  steps: AccountSteps,
) {
  set_time_limit(2m)
  with_server(() => {
    var model = Accounts { passwords: [(:division, "division password")] }
    model.by_person[:division] = Account { password: "division password", is_division: true }
    _ = model.log_in(:division, "division password")
    for at, step in steps {
      model.take_step(step, "password of step {at}")
      model.check_sessions()
    }

    for (person, password) in copy model.passwords { _ = model.log_in(person, password) }
  })
}
