// Checks the built server, for what a simulation can't show: real sockets and files, and the
// largest trace.
import exec
import unix
import web
import ./built { ensure, header, max_trace_bytes, put }

// Returns a file of exactly the largest size, with as many copies of `lines` as fit, and their
// count.
fn largest_trace(lines: Str) -> (Text, Int) {
  copies = (max_trace_bytes - header.size) / lines.size
  ("{header}{lines.repeat(copies)}".pad_end(max_trace_bytes, '\n'), copies)
}

fn main() {
  var server = built.start(shows_log: true)
  api = built.sign_up("ann")
  id = built.investigate(api)

  // The second trace has the most messages and problems that a file can hold.
  (paired, pairs) =
    largest_trace("2027-01-07T08:00:00Z,request,7\n2027-01-07T08:00:01Z,response,7\n")
  (stuck, requests) = largest_trace("2027-01-07T08:00:00Z,request,7\n")
  _ = api.request("/investigations/{id}/traces/paired", put(paired))
  _ = api.request("/investigations/{id}/traces/stuck", put(stuck))
  too_large = api.send("/investigations/{id}/traces/stuck", put("{stuck}\n"))
  ensure(too_large.status() == 413, "one more byte is refused")

  // The traces are really on the disk.
  _ = exec.stop(server, :kill, 0s)
  server = built.start(shows_log: true)
  ensure(api.get("/investigations/{id}/traces/paired").text() == paired, "the file is kept")

  // The second round is answered from the cache.
  for _ in 0..2 {
    figures = api.get("/investigations/{id}/traces/paired/latency").json()
    ensure(figures.at("all").at("pairs").int() == pairs, "every response is matched")
    ensure(figures.at("all").at("max_us").int() == 1_000_000, "each pair took a second")
    report = api.get("/investigations/{id}/traces/stuck/report").json()
    ensure(report.at("totals").at("reused_ids").int() == requests - 1, "each reuse is flagged")
  }

  sheet = api.request("/investigations/{id}/traces/stuck/problems.csv", web.Request {
    max_body: 64 << 20,
  })

  ensure(sheet.text().count("reused_id") == requests - 1, "the sheet has each reuse")
  _ = api.request("/investigations/{id}", web.Request { method: "DELETE" })

  // On Windows, :term is a kill.
  stopped = exec.stop(server, :term, 10s)
  if stopped is not :exited(0) and Process.system() is not :windows {
    panic("the server didn't stop cleanly")
  }
}
