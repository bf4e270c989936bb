// Checks the built server, for what a simulation can't show: real sockets and files, and the
// largest trace. It runs in an empty folder, with the program's path in PROGRAM, a free port in
// PORT, and its address in URL.
import exec
import json { Json }
import settings
import unix
import web

data Login is Json { name: Text, password: Text }
data Joined is Json { token: Text }
data Started is Json { id: Text }

const max_trace_bytes = 10 << 20
const header = "timestamp,direction,transaction_id\n"

// Starts the server, and waits until it says that it's ready.
fn start() -> exec.Child {
  program = settings.program("PROGRAM") else panic("PROGRAM isn't set")
  options = exec.Start { output: :pipe, error: :inherit, overrides: exec.any_environment() }
  :started(server) = exec.start(program, options) else panic("the server didn't start")
  if Exec.stream(server, :output)?.next() is none { panic("the server didn't start") }
  server
}

// Returns a file of exactly the largest size, with as many copies of `lines` as fit, and their
// count.
fn largest_trace(lines: Str) -> (Text, Int) {
  copies = (max_trace_bytes - header.size) / lines.size
  ("{header}{lines.repeat(copies)}".pad_end(max_trace_bytes, '\n'), copies)
}

fn put(file: Str) -> web.Request {
  web.Request { method: "PUT", body: :bytes("text/csv", file) }
}

fn ensure(holds: Bool, expectation: Str) {
  if not holds { panic("expected that {expectation}") }
}

fn main() {
  url = settings.url("URL") else panic("URL isn't set")
  var api = web.Client { site: web.site(url) }, server = start()
  login = Login { name: "ann", password: "a long password" }
  token = api.post_json<Joined>("/join", json.encode(login)).token
  api.auth = web.bearer_from_secret(copy token, url)
  id = api.post_json<Started>("/investigations", `{"title":"Dropped calls"}`).id

  // The second trace has the most messages and problems that a file can hold.
  (paired, pairs) =
    largest_trace("2027-01-07T08:00:00Z,request,7\n2027-01-07T08:00:01Z,response,7\n")
  (stuck, requests) = largest_trace("2027-01-07T08:00:00Z,request,7\n")
  _ = api.request("/investigations/{id}/traces/paired", put(paired))
  _ = api.request("/investigations/{id}/traces/stuck", put(stuck))
  too_large = api.send("/investigations/{id}/traces/stuck", put("{stuck}\n"))
  ensure(too_large.status() == 413, "one more byte is refused")

  // The traces are really on the disk.
  _ = exec.stop(server, :kill, 0s)
  server = start()
  ensure(api.get("/investigations/{id}/traces/paired").text() == paired, "the file is kept")

  // The second round is answered from the cache.
  for _ in 0..2 {
    figures = api.get("/investigations/{id}/traces/paired/latency").json()
    ensure(figures.at("all").at("pairs").int() == pairs, "every response is matched")
    ensure(figures.at("all").at("max_us").int() == 1_000_000, "each pair took a second")
    report = api.get("/investigations/{id}/traces/stuck/report").json()
    ensure(report.at("totals").at("reused_ids").int() == requests - 1, "each reuse is flagged")
  }

  sheet = api.request("/investigations/{id}/traces/stuck/problems.csv", web.Request {
    max_body: 64 << 20,
  })

  ensure(sheet.text().count("reused_id") == requests - 1, "the sheet has each reuse")
  _ = api.request("/investigations/{id}", web.Request { method: "DELETE" })

  // On Windows, :term is a kill.
  stopped = exec.stop(server, :term, 10s)
  if stopped is not :exited(0) and Process.system() is not :windows {
    panic("the server didn't stop cleanly")
  }
}
