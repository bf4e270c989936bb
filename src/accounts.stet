// Signing up, logging in and leaving.
import error
import json { Json }
import server/account
import server/http { Anyone, NoLimit, Request, Response, SignedIn }
import server/members
import server/verbs { Verbs }
import ./state { database }

pub fn add_routes(edit router: http.Router<Text>) {
  router.write("POST /logout", log_out)

  // These hash a password, so they get a longer time limit.
  router.with(members.slow, group => {
    group.write("POST /join", join)
    group.write("POST /login", log_in)
    group.write("DELETE /me", leave)
  })

  database.background(edit router, operator => {
    members.clean_up_removed(operator, database, (state, tx, member) => {
      tx.act_for(operator, member)
      state.clean_up_member(tx)
    })
  })
}

// server/members limits these two itself. Give any other route that lets anyone write a rate limit
// (`stet doc http.Limit`).
fn join(_: Anyone<NoLimit>, request: Request) -> Response {
  members.sign_up_and_log_in(request, members.login_in(request, "name"), database, (_, member) => {
    // A lead can only add an address that's been confirmed, and this service sends no mail.
    if member.unconfirmed {
      fail error.bad_request("a name can't look like an email address", code: "bad_name")
    }

    member.to_member().to_response()
  })
}

fn log_in(_: Anyone<NoLimit>, request: Request) -> Response {
  members.log_in_by_name(request, database)
}

fn log_out(caller: SignedIn<Text>, request: Request) -> Response {
  members.log_out(request, caller, database)
}

// The same fields as `http.coded_errors` sends. An `error.Error`'s message can't hold an id.
data Refusal is Json { error: Text, message: Text }

fn leave(caller: SignedIn<Text>, request: Request) -> Response {
  // A session isn't enough for this, however new it is.
  members.confirm_caller(request, caller, account.password_if_sent(request), database, grace: 0s)

  // One change checks and closes, so no teammate can be added in between.
  database.write(request, caller, (state, tx) => {
    if state.led_with_teammate(tx) is some(id) {
      message = "you lead the investigation {id}, so delete it or remove its teammates first"
      return http.json(409, json.encode(Refusal { error: "has_teammates", message }))
    }

    members.remove_account(edit tx, tx.user_id, members.as_self(), database)
    http.empty(204)
  })
}
