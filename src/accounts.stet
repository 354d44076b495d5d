// Who can get in. An account can't be deleted, since its bids are part of the record.
import error
import server/account
import server/http { Anyone, NoLimit, Request, Response, SignedIn }
import server/members
import server/verbs { Verbs }
import ./state { database, division_role }

pub fn add_routes(edit router: http.Router<Text>) {
  router.write("POST /logout", log_out)

  // These hash a password, so they get a longer time limit.
  router.with(members.slow, group => {
    group.write("POST /join", join)
    group.write("POST /login", log_in)
    group.write("POST /password", change_password)
  })
}

// server/members limits these two itself.
fn join(_: Anyone<NoLimit>, request: Request) -> Response {
  login = members.login_in(request, "name")
  members.sign_up_and_log_in(request, login, database, (_, member) => {
    // The division approves a contractor by name. An email address isn't found until it has been
    // confirmed, and this service sends no mail.
    if member.unconfirmed {
      refusal = error.bad_request("can't look like an email address", code: "bad_name")
      fail error.with_field(refusal, "name")
    }

    member.to_member().to_response()
  })
}

fn log_in(_: Anyone<NoLimit>, request: Request) -> Response {
  members.log_in_by_name(request, database)
}

fn log_out(caller: SignedIn<Text>, request: Request) -> Response {
  members.log_out(request, caller, database)
}

// This ends all of the account's sessions, and the reply has a new one.
fn change_password(caller: SignedIn<Text>, request: Request) -> Response {
  old_password = account.password_in(request, "old_password")
  new_password = account.password_in(request, "new_password")
  members.new_password(request, caller, old_password, new_password, database, (_, member) => {
    member.to_response()
  })
}

// If no account has had DIVISION_NAME, adds it and shuts out the earlier divisions, in one change.
pub fn set_up_division() {
  members.add_admin_from_env_with(
    "DIVISION_NAME",
    "DIVISION_PASSWORD",
    database,
    role: division_role,
    (draft, added) => {
      for member in draft.tx.members.list().items {
        if member.role >= division_role and member.id != added.id {
          // Whoever starts the server decides this, and no division outranks another.
          members.disable(edit draft.tx, member.id, members.allowed_by_app(), database)
        }
      }
    },
  )
}
