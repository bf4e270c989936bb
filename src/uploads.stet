// The routes that store, list, send back and delete an investigation's traces.
import error
import json { Json }
import server/attachments
import server/http { Request, Response, SignedIn }
import server/rules
import server/verbs { Verbs }
import ./access
import ./listings { ListQuery }
import ./state { database, State, sweep_discarded, Trace, TraceName }
import ./traces

const max_trace_bytes = 10 << 20

pub fn add_routes(edit router: http.Router<Text>) {
  router.with(http.Options { max_body: max_trace_bytes, cpu: 2s }, group => {
    group.write("PUT /investigations/:id/traces/:name", upload)
  })

  router.read("GET /investigations/:id/traces", list)
  router.stream("GET /investigations/:id/traces/:name", download)
  router.write("DELETE /investigations/:id/traces/:name", delete)
  router.background(() => sweep_discarded())
}

// `etag` has its quotes, so a client can send it in a condition as it is.
data Entry is Json { name: Text, bytes: Int, messages: Size, uploaded_at: Moment, etag: Text }

fn entry_for(name: Str, trace: Trace) -> Entry {
  Entry {
    name,
    bytes: trace.file.blob.size,
    messages: trace.message_count,
    uploaded_at: trace.uploaded_at,
    etag: version_of(trace).etag(),
  }
}

// The tag that an upload's conditions go by. Each upload has its own, even if it has the same bytes
// as the one before.
fn version_of(trace: Trace) -> http.Version { http.Version { tag: trace.version } }

// Fails with 412 unless the upload's If-Match and If-None-Match are true of the trace in `state`.
fn check_conditions(request: Request, viewer: access.Viewer, state: State, id: Str, name: Str) {
  // With neither, the last upload wins. The library would still act on an If-Unmodified-Since.
  if request.header("if-match") is none and request.header("if-none-match") is none { return }

  current = if state.traces.has((id, name)) { version_of(viewer.trace(state, name)) } else { none }
  if request.check_preconditions(current) is not :full {
    fail error.new(412, "the version doesn't match", code: "bad_condition")
  }
}

// The file is parsed before it's stored, so every stored trace has a report.
fn upload(
  caller: SignedIn<Text>,
  request: Request,
  id: Str,
  name: TraceName,
  body: http.Body,
) -> Response {
  // Refuse early, so that a 412 stores no file and needs no room in the lead's allowance.
  lead = database.read(request, state => {
    viewer = access.viewer_for(state, caller, id)
    check_conditions(request, viewer, state, id, name)
    viewer.investigation.lead
  })

  messages = request.compute(() => traces.parse(body.bytes))
  folder = database.upload_folder()
  attachments.create_many(
    rules.caller(caller),
    lead,
    folder,
    [body.bytes],
    database,
    (state, tx, files) => {
      // The conditions are tested on the very state that the trace is stored in.
      claim before State.put_trace(stored_in, _, stored_id, stored_name, _, _) {
        any check_conditions(_, _, checked, checked_id, checked_name) returned _ {
          identical(checked, stored_in) and checked_id == stored_id and checked_name == stored_name
        }
      }

      // The team or the trace may have changed since the checks above.
      viewer = access.writer_for(state, tx, id)
      check_conditions(request, viewer, state, id, name)
      status: u16 = if state.traces.has((id, name)) { 200 } else { 201 }
      state.put_trace(edit tx, id, name, files[0], messages)
      entry = entry_for(name, viewer.trace(state, name))
      http.json_of(status, entry).header("etag", entry.etag)
    },
  )
}

data Listing { traces: List<Entry>, next: Text? }
Listing is Json { writes_null = true }

fn list(caller: SignedIn<Text>, request: Request, id: Str, query: ListQuery) -> Listing {
  database.read(request, state => {
    viewer = access.viewer_for(state, caller, id)
    page = state.traces.all().under(id).page(query.from, query.limit, ((_, name), stored) => {
      entry_for(name, try viewer.read(stored))
    })

    Listing { traces: page.items, next: page.next }
  })
}

// A download's conditions go by an ETag that the library gives the file, and not by the trace's
// tag.
fn download(
  caller: SignedIn<Text>,
  edit out: http.Stream,
  request: Request,
  id: Str,
  name: TraceName,
) {
  // What's sent is the file of the trace that was named, and the caller is on its team.
  claim before attachments.send(_, _, sent, _, _, _) {
    any access.viewer_for(checked, viewer, checked_id) returned _ {
      viewer.id == caller.id
        and checked_id == id
        and checked.is_on_team(caller.id, id)
        and checked.trace_at((id, name)) is some(stored)
        and identical(sent, stored.file)
    }
  }

  trace = database.read(request, state => access.viewer_for(state, caller, id).trace(state, name))
  folder = database.upload_folder()
  attachments.send(request, folder, trace.file, "text/csv; charset=utf-8", name, edit out)
}

fn delete(caller: SignedIn<Text>, request: Request, id: Str, name: TraceName) -> Response {
  database.write(request, caller, (state, tx) => {
    _ = access.writer_for(state, tx, id).trace(state, name)  // This fails unless there is one.
    state.remove_trace(tx, id, name)
    http.empty(204)
  })
}
