// Checks the built server, for what a simulation can't show: real sockets and files, and the
// largest trace.
import exec
import unix
import web
import ./built { ensure, header, max_trace_bytes, padded_to_limit, put }

// Each pair that's made of these takes a second.
const request_line = "2027-01-07T08:00:00Z,request,7\n"
const response_line = "2027-01-07T08:00:01Z,response,7\n"

fn main() {
  var server = built.start(shows_log: true)
  api = built.sign_up("ann")
  investigation: Url = "/investigations/{built.investigate(api)}"

  // `stuck` has the most messages that a file can hold.
  paired = upload(api, investigation, "paired", repeated_to_limit(request_line + response_line))
  stuck = upload(api, investigation, "stuck", repeated_to_limit(request_line))
  lost = upload(api, investigation, "lost", lost_requests())
  check_size_limit(api, stuck)

  // From here on, the traces have to come from the disk.
  _ = exec.stop(server, :kill, 0s)
  server = built.start(shows_log: true)
  check_download(api, paired)

  // The second round is answered from the cache.
  for _ in 0..2 {
    check_figures(api, paired)
    check_report(api, stuck)
  }

  check_sheet(api, stuck)
  check_window(api, paired)
  check_conditions(api, paired)
  check_timeout(api, lost)
  _ = api.request(investigation, web.Request { method: "DELETE" })
  check_clean_stop(server)
}

// A trace that's been uploaded. `requests` is how many its file has.
data Trace { investigation: Url, name: Text, url: Url, file: Text, requests: Int }

fn upload(api: web.Client, investigation: Url, name: Str, file: Str) -> Trace {
  url: Url = "{investigation}/traces/{name}"
  _ = api.request(url, put(file))
  Trace { investigation, name, url, file, requests: file.count(",request,") }
}

// Returns a file of exactly the largest size, with as many copies of `lines` as fit.
fn repeated_to_limit(lines: Str) -> Text {
  padded_to_limit(header + lines.repeat((max_trace_bytes - header.size) / lines.size))
}

// Every request but the last is on one ID, and is open until the last line times them all out. So
// nearly all have two problems. The clock keeps going back, which is the most work for the timers.
fn lost_requests() -> Text {
  last = "2027-02-07T08:00:00Z,request,7\n"
  var file: Text = header
  for i in 0..(max_trace_bytes - header.size) / last.size - 1 {
    second = 86_399 - i % 86_400
    clock = [second / 3_600, second / 60 % 60, second % 60].map(it => it.zero_pad(2)).join(":")
    file.add("2027-01-07T{clock}Z,request,7\n")
  }

  file + last
}

fn large_sheet(api: web.Client, url: Url) -> Text {
  api.request(url, web.Request { max_body: 64 << 20 }).text()
}

fn listed_tag(api: web.Client, trace: Trace) -> Text {
  listing = api.get("{trace.investigation}/traces").json()
  for entry in listing.at("traces").items() {
    if entry.at("name").text() == trace.name { return entry.at("etag").text() }
  }

  panic("the trace isn't listed")
}

fn check_size_limit(api: web.Client, trace: Trace) {
  ensure(api.send(trace.url, put("{trace.file}\n")).status() == 413, "one more byte is refused")
}

fn check_download(api: web.Client, trace: Trace) {
  ensure(api.get(trace.url).text() == trace.file, "the file is kept")
}

fn check_figures(api: web.Client, paired: Trace) {
  figures = api.get("{paired.url}/latency").json()
  ensure(figures.at("all").at("pairs").int() == paired.requests, "every response is matched")
  ensure(figures.at("all").at("max_us").int() == 1_000_000, "each pair took a second")
}

fn check_report(api: web.Client, stuck: Trace) {
  report = api.get("{stuck.url}/report").json()
  ensure(report.at("totals").at("reused_ids").int() == stuck.requests - 1, "each reuse is flagged")
}

fn check_sheet(api: web.Client, stuck: Trace) {
  sheet = large_sheet(api, "{stuck.url}/problems.csv")
  ensure(sheet.count("reused_id") == stuck.requests - 1, "the sheet has each reuse")
}

fn check_window(api: web.Client, paired: Trace) {
  Trace { url, requests: pairs, .. } = paired
  figures = api.get("{url}/latency?since=2027-01-07T09:00:01%2B01:00").json()
  ensure(figures.at("all").at("pairs").int() == pairs, "a window keeps each pair that crosses it")
  report = api.get("{url}/report?since=2027-01-07T08:00:00.5Z&until=2027-01-07T08:00:01Z").json()
  ensure(report.at("totals").at("pairs").int() == pairs, "a window keeps each pair that spans it")
  after = api.get("{url}/report?since=2027-01-07T08:00:01.5Z&until=2027-01-07T08:00:02Z").json()
  ensure(after.at("totals").at("pairs").int() == 0, "a window after the traffic has no pair")
  sheet = api.get("{url}/problems.csv?since=2027-01-07T08:00:01Z")
  ensure(sheet.text().lines().size == 1, "a window makes no orphan")
}

// This replaces the trace with the same file, so it makes no difference to the other checks.
fn check_conditions(api: web.Client, trace: Trace) {
  tag = listed_tag(api, trace)
  download_tag = api.get(trace.url).header("etag") else panic("a download has an ETag")
  for condition in [("if-none-match", "*"), ("if-match", `"nope"`), ("if-match", "")] {
    refused = api.send(trace.url, web.Request { ..put(trace.file), headers: [condition] })
    ensure(refused.status() == 412, "a false or empty condition is refused")
  }

  rest = api.request(trace.url, web.Request {
    headers: [("range", "bytes=100-"), ("if-range", download_tag)],
  })

  ensure(rest.text() == trace.file[100..], "a download is resumed")
  replaced = api.send(trace.url, web.Request { ..put(trace.file), headers: [("if-match", tag)] })
  ensure(replaced.status() == 200, "a true condition is accepted")
}

// The timeout applies to the other traces too, so this removes it again.
fn check_timeout(api: web.Client, trace: Trace) {
  lost = trace.requests - 1
  timeout: Url = "{trace.investigation}/timeout"
  _ = api.request(timeout, web.Request {
    method: "PUT",
    body: :bytes("application/json", `{"timeout_ms":86400000}`),
  })

  report = api.get("{trace.url}/report").json()
  ensure(report.at("totals").at("timed_out").int() == lost, "each lost request times out")
  ensure(report.at("totals").at("reused_ids").int() == lost - 1, "each reuse stays flagged")
  figures = api.get("{trace.url}/latency?timeout_ms=1").json()
  ensure(figures.at("timed_out").int() == lost, "the figures count each lost request")
  sheet = large_sheet(api, "{trace.url}/problems.csv")
  ensure(sheet.count(",86400000\r\n") == 2 * lost - 1, "the sheet has each problem")

  // The clock passes through this minute once in each 86,400 lines. Each request from earlier in
  // the day still has time then, so its timeout is shown too, but not its reuse.
  minute = large_sheet(
    api,
    "{trace.url}/problems.csv?since=2027-01-07T12:00:00Z&until=2027-01-07T12:01:00Z",
  )
  in_minute = trace.file.count("T12:00:")
  earlier = ["0", "10", "11"].sum(hours => trace.file.count("2027-01-07T{hours}"))
  ensure(minute.count("reused_id") == in_minute, "a window has just its own reuses")
  ensure(minute.count(",86400000\r\n") == 2 * in_minute + earlier, "a window has just its problems")
  _ = api.request(timeout, web.Request { method: "DELETE" })
}

fn check_clean_stop(server: exec.Child) {
  // On Windows, :term is a kill.
  stopped = exec.stop(server, :term, 10s)
  ensure(stopped is :exited(0) or Process.system() is :windows, "the server stops cleanly")
}
