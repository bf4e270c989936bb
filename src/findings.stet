// The routes that show what was found in a trace.
import error
import json { Json }
import logging
import time
import server/cached
import server/http { Request, Response, SignedIn }
import server/sheets
import server/store
import server/verbs { Verbs }
import ./access
import ./latency
import ./problem_sheet
import ./report_pages { Page, PageNumber, page_of }
import ./reports { Report }
import ./state { database, Investigation, TraceName }
import ./timeouts { TimeoutMs }
import ./windows { Window }

pub fn add_routes(edit router: http.Router<Text>) {
  // The largest trace takes about the usual limit of 250 ms. `Options.slow` isn't enough, since it
  // doesn't cover the cache's encoding of an answer.
  router.with(http.Options { cpu: 5s }, group => {
    group.read("GET /investigations/:id/traces/:name/report", match_report)
    group.read("GET /investigations/:id/traces/:name/latency", latency_summary)
    group.read("GET /investigations/:id/traces/:name/problems.csv", download_problems)
  })
}

data PageQuery is http.Query { page: PageNumber = 1 }

// A timeout to try for one answer. It's written as its milliseconds, or as `none`.
data TrialTimeout { ms: TimeoutMs? }

TrialTimeout is Shown {
  fn text(self) -> Text { @ms.map(ms => "{ms}") else "none" }
}

TrialTimeout is FromText {
  misfit = "must be a whole number from 1 to 86400000, or none"
  fn read(text: Str) -> TrialTimeout? {
    if text == "none" { return TrialTimeout { ms: none } }
    TrialTimeout { ms: try TimeoutMs.of(try text.to_u64()) }
  }
}

data TimeoutQuery { timeout_ms: TrialTimeout? }
TimeoutQuery is http.Query { null_is_none = false }

// Returns the timeout that was asked for, or else the saved one.
fn TimeoutQuery.timeout_for(self, investigation: Investigation) -> TimeoutMs? {
  if @timeout_ms is some(asked) { asked.ms } else { investigation.timeout_ms }
}

// Whether `used` is the timeout that was asked for, or else the one that the team check found saved
// for the investigation `id`.
spec fn is_in_force(used: TimeoutMs?, query: TimeoutQuery, id: Str) -> Bool {
  any access.viewer_for(_, _, checked) returned viewer {
    checked == id and match query.timeout_ms {
      some(asked) => used == asked.ms
      none => used == viewer.investigation.timeout_ms
    }
  }
}

// A window as it's asked for. A Timestamp is read from the same text as a trace's times are, but
// keeps what's finer than a microsecond.
data WindowQuery { since: time.Timestamp?, until: time.Timestamp? }
  where is_in_order(since, until), "must have a since that's before its until"

WindowQuery is http.Query { null_is_none = false }

fn is_in_order(since: time.Timestamp?, until: time.Timestamp?) -> Bool {
  (some(start), some(end)) = (since, until) else return true
  start.moment() < end.moment()
}

fn WindowQuery.window(self) -> Window {
  Window { since: @since.map(it => it.moment()), until: @until.map(it => it.moment()) }
}

spec fn is_asked_for(used: Window, query: WindowQuery) -> Bool {
  used.since == query.since.map(it => it.moment())
    and used.until == query.until.map(it => it.moment())
}

// The report that a caller wants: that of which trace, with what timeout and in what window. A
// route reads the two queries apart, since one record would change which bad parameter a 400 names.
data Subject { id: Str, name: Str, timeout_query: TimeoutQuery, window_query: WindowQuery }

fn match_report(
  caller: SignedIn<Text>,
  request: Request,
  id: Str,
  name: TraceName,
  timeout_query: TimeoutQuery,
  window_query: WindowQuery,
  page_query: PageQuery,
) -> Page {
  subject = Subject { id, name, timeout_query, window_query }
  cached_view(caller, request, subject, "page {page_query.page}", report => {
    error.found(page_of(report, page_query.page))
  })
}

fn latency_summary(
  caller: SignedIn<Text>,
  request: Request,
  id: Str,
  name: TraceName,
  timeout_query: TimeoutQuery,
  window_query: WindowQuery,
) -> latency.Summary {
  subject = Subject { id, name, timeout_query, window_query }
  cached_view(caller, request, subject, "latency", report => latency.summarize(report))
}

fn download_problems(
  caller: SignedIn<Text>,
  request: Request,
  id: Str,
  name: TraceName,
  timeout_query: TimeoutQuery,
  window_query: WindowQuery,
) -> Response {
  claim before reports.report_within(_, used, _) { is_in_force(used, timeout_query, id) }
  claim before problem_sheet.sheet_of(report) { is_asked_for(report.window, window_query) }

  (messages, timeout_ms) = database.read(request, state => {
    viewer = access.viewer_for(state, caller, id)
    (viewer.messages(state, name), timeout_query.timeout_for(viewer.investigation))
  })

  request.compute(() => {
    sheet =
      problem_sheet.sheet_of(reports.report_within(messages, timeout_ms, window_query.window()))
    sheets.download("{name.trim_suffix(".csv")}-problems.csv", sheet)
  })
}

// A cache entry's key. A trace that changes has a new version, and another timeout or window makes
// another key, so no entry goes stale, and nothing has to remove them.
data CacheKey is Json { version: Text, timeout_ms: TimeoutMs?, window: Window, view: Text }

// Returns what `make_view` makes of the trace's report. That's cached under the name `view`, which
// has to tell it from every other view of the same report.
fn cached_view<T: Json + Copy + Owned>(
  caller: SignedIn<Text>,
  request: Request,
  subject: Subject,
  view: Str,
  make_view: pure fn(Report) -> T fails error.Error,
) -> T {
  claim before cached.any_answer(_, _, _, _) { access.viewer_for(_, caller, subject.id) returned _ }
  claim before reports.report_within(_, used, _) {
    is_in_force(used, subject.timeout_query, subject.id)
  }

  claim before reports.report_within(_, _, used) { is_asked_for(used, subject.window_query) }
  claim before cached.any_answer<CacheKey>(_, _, key, _) {
    is_asked_for(key.window, subject.window_query)
  }

  Subject { id, name, timeout_query, window_query } = subject

  // The key and the messages come from one snapshot. Otherwise an upload between the two reads
  // would put the new trace's report under the old one's key.
  snapshot = database.state()

  // Access is checked on every request, before the cache is asked.
  (version, timeout_ms) = store.read_state(copy snapshot, state => {
    viewer = access.viewer_for(state, caller, id)
    (viewer.trace(state, name).version, timeout_query.timeout_for(viewer.investigation))
  })

  window = window_query.window()
  key = CacheKey { version, timeout_ms, window, view }
  cached.any_answer("report_views", forever, key, () => {
    messages = store.read_state(copy snapshot, state => {
      access.viewer_for(state, caller, id).messages(state, name)
    })

    logging.info("match trace", [("messages", "{messages.size}")])
    request.compute(() => make_view(reports.report_within(messages, timeout_ms, window)))
  })
}
