// The routes that show what was found in a trace.
import error
import json { Json }
import logging
import server/cached
import server/http { Request, Response, SignedIn }
import server/sheets
import server/store
import server/verbs { Verbs }
import ./access
import ./latency
import ./problem_sheet
import ./reports { PageNumber, Report }
import ./state { database, TraceName }
import ./timeouts { TimeoutMs }

pub fn add_routes(edit router: http.Router<Text>) {
  // The largest trace takes about the usual limit of 250 ms. `Options.slow` isn't enough, since it
  // doesn't cover the cache's encoding of an answer.
  router.with(http.Options { cpu: 5s }, group => {
    group.read("GET /investigations/:id/traces/:name/report", match_report)
    group.read("GET /investigations/:id/traces/:name/latency", latency_summary)
    group.read("GET /investigations/:id/traces/:name/problems.csv", download_problems)
  })
}

data Wanted is http.Query { page: PageNumber = 1 }

fn match_report(
  caller: SignedIn<Text>,
  request: Request,
  id: Str,
  name: TraceName,
  wanted: Wanted,
) -> reports.Page {
  cached_view(
    caller,
    request,
    id,
    name,
    "page {wanted.page}",
    report => error.found(report.page(wanted.page)),
  )
}

fn latency_summary(
  caller: SignedIn<Text>,
  request: Request,
  id: Str,
  name: TraceName,
) -> latency.Summary {
  cached_view(caller, request, id, name, "latency", report => latency.summarize(report))
}

fn download_problems(
  caller: SignedIn<Text>,
  request: Request,
  id: Str,
  name: TraceName,
) -> Response {
  (messages, timeout_ms) = database.read(request, state => {
    viewer = access.viewer_for(state, caller, id)
    (viewer.messages(state, name), viewer.investigation.timeout_ms)
  })

  request.compute(() => {
    sheet = problem_sheet.sheet_of(reports.report_on(messages, timeout_ms))
    sheets.download("{name.trim_suffix(".csv")}-problems.csv", sheet)
  })
}

// A cache entry's key. A trace that changes has a new version, and another timeout makes another
// key, so no entry goes stale, and nothing has to remove them.
data CacheKey is Json { version: Text, timeout_ms: TimeoutMs?, view: Text }

// Returns what `make_view` makes of the trace's report. That's cached under the name `view`, which
// has to tell it from every other view of the same report.
fn cached_view<T: Json + Copy + Owned>(
  caller: SignedIn<Text>,
  request: Request,
  id: Str,
  name: TraceName,
  view: Str,
  make_view: pure fn(Report) -> T fails error.Error,
) -> T {
  claim before cached.any_answer(_, _, _, _) { access.viewer_for(_, caller, id) returned _ }

  // The key and the messages come from one snapshot. Otherwise an upload between the two reads
  // would put the new trace's report under the old one's key.
  snapshot = database.state()

  // Access is checked on every request, before the cache is asked.
  (version, timeout_ms) = store.read_state(copy snapshot, state => {
    viewer = access.viewer_for(state, caller, id)
    (viewer.trace(state, name).version, viewer.investigation.timeout_ms)
  })

  key = CacheKey { version, timeout_ms, view }
  cached.any_answer("report_views", forever, key, () => {
    messages = store.read_state(copy snapshot, state => {
      access.viewer_for(state, caller, id).messages(state, name)
    })

    logging.info("match trace", [("messages", "{messages.size}")])
    request.compute(() => make_view(reports.report_on(messages, timeout_ms)))
  })
}
