// Checks the built server, for what a simulation can't show: real sockets and files, and the
// largest trace.
import exec
import unix
import web
import ./built { ensure, header, max_trace_bytes, put }

// Returns a file of exactly the largest size, with as many copies of `lines` as fit, and their
// count.
fn largest_trace(lines: Str) -> (Text, Int) {
  copies = (max_trace_bytes - header.size) / lines.size
  ("{header}{lines.repeat(copies)}".pad_end(max_trace_bytes, '\n'), copies)
}

// Every request but the last is on one ID, and is open until the last line times them all out. So
// nearly all have two problems. The clock keeps going back, which is the most work for the timers.
fn check_largest_timeout(api: web.Client, id: Str) {
  last = "2027-02-07T08:00:00Z,request,7\n"
  lost = (max_trace_bytes - header.size) / last.size - 1
  var file: Text = header
  for i in 0..lost {
    second = 86_399 - i % 86_400
    clock = [second / 3_600, second / 60 % 60, second % 60].map(it => it.zero_pad(2)).join(":")
    file.add("2027-01-07T{clock}Z,request,7\n")
  }

  trace: Url = "/investigations/{id}/traces/lost"
  _ = api.request(trace, put(file + last))
  _ = api.request("/investigations/{id}/timeout", web.Request {
    method: "PUT",
    body: :bytes("application/json", `{"timeout_ms":86400000}`),
  })

  report = api.get("{trace}/report").json()
  ensure(report.at("totals").at("timed_out").int() == lost, "each lost request times out")
  ensure(report.at("totals").at("reused_ids").int() == lost - 1, "each reuse stays flagged")
  figures = api.get("{trace}/latency?timeout_ms=1").json()
  ensure(figures.at("timed_out").int() == lost, "the figures count each lost request")
  sheet = api.request("{trace}/problems.csv", web.Request { max_body: 64 << 20 })
  ensure(sheet.text().count(",86400000\r\n") == 2 * lost - 1, "the sheet has each problem")

  // The clock passes through this minute once in each 86,400 lines. Each request from earlier in
  // the day still has time then, so its timeout is shown too, but not its reuse.
  minute = api.request(
    "{trace}/problems.csv?since=2027-01-07T12:00:00Z&until=2027-01-07T12:01:00Z",
    web.Request { max_body: 64 << 20 },
  )

  in_minute = file.count("T12:00:")
  earlier = ["T0", "T10", "T11"].sum(hours => file.count(hours))
  ensure(minute.text().count("reused_id") == in_minute, "a window has just its own reuses")
  ensure(
    minute.text().count(",86400000\r\n") == 2 * in_minute + earlier,
    "a window has just its problems",
  )
}

// Each of the trace's requests is at 08:00:00, and its response is a second later.
fn check_largest_window(api: web.Client, paired: Url, pairs: Int) {
  figures = api.get("{paired}/latency?since=2027-01-07T09:00:01%2B01:00").json()
  ensure(figures.at("all").at("pairs").int() == pairs, "a window keeps each pair that crosses it")
  report = api.get("{paired}/report?since=2027-01-07T08:00:00.5Z&until=2027-01-07T08:00:01Z").json()
  ensure(report.at("totals").at("pairs").int() == pairs, "a window keeps each pair that spans it")
  after = api.get("{paired}/report?since=2027-01-07T08:00:01.5Z&until=2027-01-07T08:00:02Z").json()
  ensure(after.at("totals").at("pairs").int() == 0, "a window after the traffic has no pair")
  sheet = api.get("{paired}/problems.csv?since=2027-01-07T08:00:01Z")
  ensure(sheet.text().lines().size == 1, "a window makes no orphan")
}

// `file` is the largest trace, and is already stored as "paired", the first in the list.
fn check_largest_conditions(api: web.Client, id: Str, file: Str) {
  trace: Url = "/investigations/{id}/traces/paired"
  tag = api.get("/investigations/{id}/traces").json().at("traces").item(0).at("etag").text()
  download_tag = api.get(trace).header("etag") else panic("a download has an ETag")
  for condition in [("if-none-match", "*"), ("if-match", `"nope"`), ("if-match", "")] {
    refused = api.send(trace, web.Request { ..put(file), headers: [condition] })
    ensure(refused.status() == 412, "a false or empty condition is refused")
  }

  rest = api.request(trace, web.Request {
    headers: [("range", "bytes=100-"), ("if-range", download_tag)],
  })

  ensure(rest.text() == file[100..], "a download is resumed")
  replaced = api.send(trace, web.Request { ..put(file), headers: [("if-match", tag)] })
  ensure(replaced.status() == 200, "a true condition is accepted")
}

fn main() {
  var server = built.start(shows_log: true)
  api = built.sign_up("ann")
  id = built.investigate(api)

  // The second trace has the most messages that a file can hold.
  (paired, pairs) =
    largest_trace("2027-01-07T08:00:00Z,request,7\n2027-01-07T08:00:01Z,response,7\n")
  (stuck, requests) = largest_trace("2027-01-07T08:00:00Z,request,7\n")
  _ = api.request("/investigations/{id}/traces/paired", put(paired))
  _ = api.request("/investigations/{id}/traces/stuck", put(stuck))
  too_large = api.send("/investigations/{id}/traces/stuck", put("{stuck}\n"))
  ensure(too_large.status() == 413, "one more byte is refused")

  // The traces are really on the disk.
  _ = exec.stop(server, :kill, 0s)
  server = built.start(shows_log: true)
  ensure(api.get("/investigations/{id}/traces/paired").text() == paired, "the file is kept")

  // The second round is answered from the cache.
  for _ in 0..2 {
    figures = api.get("/investigations/{id}/traces/paired/latency").json()
    ensure(figures.at("all").at("pairs").int() == pairs, "every response is matched")
    ensure(figures.at("all").at("max_us").int() == 1_000_000, "each pair took a second")
    report = api.get("/investigations/{id}/traces/stuck/report").json()
    ensure(report.at("totals").at("reused_ids").int() == requests - 1, "each reuse is flagged")
  }

  sheet = api.request("/investigations/{id}/traces/stuck/problems.csv", web.Request {
    max_body: 64 << 20,
  })

  ensure(sheet.text().count("reused_id") == requests - 1, "the sheet has each reuse")
  check_largest_window(api, "/investigations/{id}/traces/paired", pairs)
  check_largest_conditions(api, id, paired)
  check_largest_timeout(api, id)
  _ = api.request("/investigations/{id}", web.Request { method: "DELETE" })

  // On Windows, :term is a kill.
  stopped = exec.stop(server, :term, 10s)
  if stopped is not :exited(0) and Process.system() is not :windows {
    panic("the server didn't stop cleanly")
  }
}
