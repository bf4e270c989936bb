// What the scripts share. Each runs in an empty folder, with the built program's path in PROGRAM, a
// free port in PORT, and its address in URL.
import exec
import json { Json }
import settings
import web

data Login is Json { name: Text, password: Text }
data Joined is Json { token: Text }
data NewInvestigation is Json { title: Text }
data Started is Json { id: Text }

const password = "a long password"

pub const max_trace_bytes = 10 << 20
pub const header = "timestamp,direction,transaction_id\n"

// Adds empty lines to `file` until it's exactly as large as a trace may be.
pub fn padded_to_limit(file: Str) -> Text { file.pad_end(max_trace_bytes, '\n') }

// Starts the server, and waits until it says that it's ready. Its log has a line for each write, so
// a script that makes thousands leaves it out.
pub fn start(shows_log: Bool) -> exec.Child {
  program = settings.program("PROGRAM") else panic("PROGRAM isn't set")
  var options = exec.Start { output: :pipe, overrides: exec.any_environment() }
  if shows_log { options.error = :inherit }
  :started(server) = exec.start(program, options) else panic("the server didn't start")
  if Exec.stream(server, :output)?.next() is none { panic("the server didn't start") }
  server
}

pub fn sign_up(name: Str) -> web.Client {
  url = settings.url("URL") else panic("URL isn't set")
  guest = web.Client { site: web.site(url) }
  login = Login { name, password }
  token = guest.post_json<Joined>("/join", json.encode(login)).token
  web.Client { site: web.site(url), auth: web.bearer_from_secret(copy token, url) }
}

// Starts an investigation, and returns its id.
pub fn investigate(lead: web.Client, title: Str = "Dropped calls") -> Text {
  lead.post_json<Started>("/investigations", json.encode(NewInvestigation { title })).id
}

pub fn add_teammate(lead: web.Client, id: Str, name: Str) {
  _ = lead.request("/investigations/{id}/team/{name}", web.Request { method: "PUT" })
}

pub fn put(file: Str) -> web.Request {
  web.Request { method: "PUT", body: :bytes("text/csv", file) }
}

pub fn close_account(member: web.Client) {
  body = json.object().put("password", password).finish()
  _ = member.request("/me", web.Request {
    method: "DELETE",
    body: :bytes("application/json", body),
  })
}

pub fn ensure(holds: Bool, expectation: Str) {
  if not holds { panic("expected that {expectation}") }
}
