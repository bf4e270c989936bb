// The routes that show what was found in a trace.
import json { Json, RawJson }
import logging
import server/cached
import server/http { Request, Response, SignedIn }
import server/sheets
import server/store
import server/verbs { Verbs }
import ./access
import ./latency
import ./problem_sheet
import ./reports { Report }
import ./state { database, TraceName }

pub fn add_routes(edit router: http.Router<Text>) {
  router.read("GET /investigations/:id/traces/:name/report", match_report)
  router.read("GET /investigations/:id/traces/:name/latency", latency_summary)
  router.read("GET /investigations/:id/traces/:name/problems.csv", download_problems)
}

fn match_report(caller: SignedIn<Text>, request: Request, id: Str, name: TraceName) -> Response {
  cached_reply("match_report", caller, request, id, name, report => json.encode_raw(report))
}

fn latency_summary(caller: SignedIn<Text>, request: Request, id: Str, name: TraceName) -> Response {
  cached_reply("latency_summary", caller, request, id, name, report => {
    json.encode_raw(latency.summarize(report.pairs))
  })
}

fn download_problems(
  caller: SignedIn<Text>,
  request: Request,
  id: Str,
  name: TraceName,
) -> Response {
  database.read(request, state => {
    report = reports.report_on(access.viewer_for(state, caller, id).messages(state, name))
    sheets.download(
      "{name.trim_suffix(".csv")}-problems.csv",
      problem_sheet.sheet_of(report.problems),
    )
  })
}

// A cache entry's key. A trace that changes has another hash, so its old entries are never asked
// for again, and nothing has to remove them.
data TraceVersion is Json { investigation: Text, name: Text, sha256: Text }

// Replies with what `render` makes of the trace's report. That's kept as JSON text, since decoding
// a large report and encoding it again would cost as much as matching it afresh.
fn cached_reply(
  cache: Literal,
  caller: SignedIn<Text>,
  request: Request,
  id: Str,
  name: TraceName,
  render: pure fn(Report) -> RawJson,
) -> Response {
  // The key and the messages come from one snapshot. Otherwise an upload between the two reads
  // would put the new trace's report under the old one's key.
  snapshot = database.state()

  // Access is checked on every request, before the cache is asked.
  sha256 = store.read_state(copy snapshot, state => {
    access.viewer_for(state, caller, id).trace(state, name).file.sha256
  })

  version = TraceVersion { investigation: id, name, sha256 }
  body = cached.any_answer(cache, forever, version, () => {
    messages = store.read_state(copy snapshot, state => {
      access.viewer_for(state, caller, id).messages(state, name)
    })

    logging.info("match trace", [("cache", "{cache}"), ("messages", "{messages.size}")])
    request.compute(() => render(reports.report_on(messages)))
  })

  http.json_of(200, body)
}
