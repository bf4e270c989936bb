// Closes the account of a member whom strangers have put on more teams than one change to the store
// could rewrite. It's run as run.stet is.
import exec
import json { Json }
import settings
import tasks
import web

data Login is Json { name: Text, password: Text }
data Joined is Json { token: Text }
data NewInvestigation is Json { title: Text }
data Started is Json { id: Text }

// With the longest title, their investigations come to over the 64 MiB that a change may write.
const strangers = 85

fn sign_up(name: Str) -> web.Client {
  url = settings.url("URL") else panic("URL isn't set")
  guest = web.Client { site: web.site(url) }
  login = Login { name, password: "a long password" }
  token = guest.post_json<Joined>("/join", json.encode(login)).token
  web.Client { site: web.site(url), auth: web.bearer_from_secret(copy token, url) }
}

// Starts an investigation with one teammate, and returns its id.
fn investigate(lead: web.Client, teammate: Str) -> Text {
  new = NewInvestigation { title: "📡".repeat(200) }
  id = lead.post_json<Started>("/investigations", json.encode(new)).id
  _ = lead.request("/investigations/{id}/team/{teammate}", web.Request { method: "PUT" })
  id
}

// Waits up to 30 s for `path` to be gone.
fn disappears(client: web.Client, path: Url) -> Bool {
  for _ in 0..30 {
    if client.send(path, web.Request {}).status() == 404 { return true }
    _ = Timer.sleep(1s)
  }

  false
}

fn main() {
  program = settings.program("PROGRAM") else panic("PROGRAM isn't set")
  options = exec.Start { output: :pipe, overrides: exec.any_environment() }
  :started(server) = exec.start(program, options) else panic("the server didn't start")
  if Exec.stream(server, :output)?.next() is none { panic("the server didn't start") }

  (ann, bo) = (sign_up("ann"), sign_up("bo"))
  id = investigate(ann, "bo")
  for number in 0..strangers {
    stranger = sign_up("stranger{number}")
    _ = tasks.map_index(1_000, max_tasks: 64, _ => investigate(stranger, "ann"))
  }

  _ = ann.request("/me", web.Request { method: "DELETE" })
  is_deleted = disappears(bo, "/investigations/{id}")
  _ = exec.stop(server, :kill, 0s)
  if not is_deleted {
    panic("expected that Ann's investigation is deleted with her account")
  }
}
