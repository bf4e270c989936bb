// The routes that store, list, send back and delete an investigation's traces.
import json { Json }
import server/attachments
import server/http { Request, Response, SignedIn }
import server/rules
import server/verbs { Verbs }
import ./access
import ./investigations { Wanted }
import ./state { database, sweep_discarded, Trace, TraceName }
import ./traces

const max_trace_bytes = 10 << 20

pub fn add_routes(edit router: http.Router<Text>) {
  router.with(http.Options { max_body: max_trace_bytes, cpu: 2s }, group => {
    group.write("PUT /investigations/:id/traces/:name", upload)
  })

  router.read("GET /investigations/:id/traces", list)
  router.stream("GET /investigations/:id/traces/:name", download)
  router.write("DELETE /investigations/:id/traces/:name", delete)
  router.background(() => sweep_discarded())
}

data Entry is Json { name: Text, bytes: Int, messages: Size, uploaded_at: Moment }

fn entry_for(name: Str, trace: Trace) -> Entry {
  Entry {
    name,
    bytes: trace.file.blob.size,
    messages: trace.message_count,
    uploaded_at: trace.uploaded_at,
  }
}

// The file is parsed before it's stored, so every stored trace has a report.
fn upload(
  caller: SignedIn<Text>,
  request: Request,
  id: Str,
  name: TraceName,
  body: http.Body,
) -> Response {
  lead = database.read(request, state => access.viewer_for(state, caller, id).investigation.lead)
  messages = request.compute(() => traces.parse(body.bytes))
  folder = database.upload_folder()
  attachments.create_many(
    rules.caller(caller),
    lead,
    folder,
    [body.bytes],
    database,
    (state, tx, files) => {
      // The caller may have been taken off the team since the check above.
      viewer = access.writer_for(state, tx, id)
      status: u16 = if state.traces.has((id, name)) { 200 } else { 201 }
      state.put_trace(edit tx, id, name, files[0], messages)
      http.json_of(status, entry_for(name, viewer.trace(state, name)))
    },
  )
}

data Listing { traces: List<Entry>, next: Text? }
Listing is Json { writes_null = true }

fn list(caller: SignedIn<Text>, request: Request, id: Str, wanted: Wanted) -> Listing {
  database.read(request, state => {
    viewer = access.viewer_for(state, caller, id)
    page = state.traces.all().under(id).page(wanted.from, wanted.limit, ((_, name), stored) => {
      entry_for(name, try viewer.read(stored))
    })

    Listing { traces: page.items, next: page.next }
  })
}

fn download(
  caller: SignedIn<Text>,
  edit out: http.Stream,
  request: Request,
  id: Str,
  name: TraceName,
) {
  file =
    database.read(request, state => access.viewer_for(state, caller, id).trace(state, name).file)
  attachments.send(
    request,
    database.upload_folder(),
    file,
    "text/csv; charset=utf-8",
    name,
    edit out,
  )
}

fn delete(caller: SignedIn<Text>, request: Request, id: Str, name: TraceName) -> Response {
  database.write(request, caller, (state, tx) => {
    _ = access.writer_for(state, tx, id).trace(state, name)  // This fails unless there is one.
    state.remove_trace(tx, id, name)
    http.empty(204)
  })
}
