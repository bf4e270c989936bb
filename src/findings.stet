// The routes that show what was found in a trace.
import server/http { Request, SignedIn }
import server/verbs { Verbs }
import ./access
import ./latency
import ./reports { Report }
import ./state { database, TraceName }

pub fn add_routes(edit router: http.Router<Text>) {
  router.read("GET /investigations/:id/traces/:name/report", match_report)
  router.read("GET /investigations/:id/traces/:name/latency", latency_summary)
}

fn match_report(caller: SignedIn<Text>, request: Request, id: Str, name: TraceName) -> Report {
  database.read(request, state => {
    reports.report_on(access.viewer_for(state, caller, id).messages(state, name))
  })
}

fn latency_summary(
  caller: SignedIn<Text>,
  request: Request,
  id: Str,
  name: TraceName,
) -> latency.Summary {
  latency.summarize(match_report(caller, request, id, name).pairs)
}
