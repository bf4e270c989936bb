// The routes that store, list, send back and delete an investigation's traces.
import error
import json { Json }
import server/attachments
import server/http { Request, Response, SignedIn }
import server/rules
import server/verbs { Verbs }
import ./access
import ./investigations { Wanted }
import ./state { database, State, sweep_discarded, Trace, TraceName }
import ./stored_files
import ./traces

const max_trace_bytes = 10 << 20

pub fn add_routes(edit router: http.Router<Text>) {
  router.with(http.Options { max_body: max_trace_bytes, cpu: 2s }, group => {
    group.write("PUT /investigations/:id/traces/:name", upload)
  })

  // Finding a trace's file takes longer the more files the server has.
  router.with(http.Options { cpu: 5s }, group => {
    group.stream("GET /investigations/:id/traces/:name", download)
  })

  router.read("GET /investigations/:id/traces", list)
  router.write("DELETE /investigations/:id/traces/:name", delete)
  router.background(() => sweep_discarded())
}

// `etag` has its quotes, so a client can send it in a condition as it is.
data Entry is Json { name: Text, bytes: Int, messages: Size, uploaded_at: Moment, etag: Text }

fn entry_for(name: Str, trace: Trace) -> Entry {
  Entry {
    name,
    bytes: trace.file.blob.size,
    messages: trace.message_count,
    uploaded_at: trace.uploaded_at,
    etag: version_of(trace).etag(),
  }
}

// Each upload has an ETag of its own, even if it has the same bytes as the one before.
fn version_of(trace: Trace) -> http.Version { http.Version { tag: trace.version } }

fn condition_failed() -> error.Error {
  error.new(412, "the version doesn't match", code: "bad_condition")
}

// Fails with 412 unless the upload's If-Match and If-None-Match are true of the trace in `state`.
fn check_conditions(request: Request, viewer: access.Viewer, state: State, id: Str, name: Str) {
  // With neither, the last upload wins. The library would still act on an If-Unmodified-Since.
  if request.header("if-match") is none and request.header("if-none-match") is none { return }

  current = if state.traces.has((id, name)) { version_of(viewer.trace(state, name)) } else { none }
  if request.check_preconditions(current) is not :full { fail condition_failed() }
}

// The file is parsed before it's stored, so every stored trace has a report.
fn upload(
  caller: SignedIn<Text>,
  request: Request,
  id: Str,
  name: TraceName,
  body: http.Body,
) -> Response {
  // Refuse early, so that a 412 stores no file and needs no room in the lead's allowance.
  lead = database.read(request, state => {
    viewer = access.viewer_for(state, caller, id)
    check_conditions(request, viewer, state, id, name)
    viewer.investigation.lead
  })

  messages = request.compute(() => traces.parse(body.bytes))
  folder = database.upload_folder()
  attachments.create_many(
    rules.caller(caller),
    lead,
    folder,
    [body.bytes],
    database,
    (state, tx, files) => {
      // The conditions are tested on the very state that the trace is stored in.
      claim before State.put_trace(stored_in, _, stored_id, stored_name, _, _) {
        any check_conditions(_, _, checked, checked_id, checked_name) returned _ {
          identical(checked, stored_in) and checked_id == stored_id and checked_name == stored_name
        }
      }

      // The team or the trace may have changed since the checks above.
      viewer = access.writer_for(state, tx, id)
      check_conditions(request, viewer, state, id, name)
      status: u16 = if state.traces.has((id, name)) { 200 } else { 201 }
      state.put_trace(edit tx, id, name, files[0], messages)
      entry = entry_for(name, viewer.trace(state, name))
      http.json_of(status, entry).header("etag", entry.etag)
    },
  )
}

data Listing { traces: List<Entry>, next: Text? }
Listing is Json { writes_null = true }

fn list(caller: SignedIn<Text>, request: Request, id: Str, wanted: Wanted) -> Listing {
  database.read(request, state => {
    viewer = access.viewer_for(state, caller, id)
    page = state.traces.all().under(id).page(wanted.from, wanted.limit, ((_, name), stored) => {
      entry_for(name, try viewer.read(stored))
    })

    Listing { traces: page.items, next: page.next }
  })
}

// `attachments.send` would make up an ETag of its own, which an upload has no way to read.
fn download(
  caller: SignedIn<Text>,
  edit out: http.Stream,
  request: Request,
  id: Str,
  name: TraceName,
) {
  // What's sent is the file of the trace that was named, and the caller is on its team.
  claim before attachments.send(_, _, sent, _, _, _) {
    any access.viewer_for(checked, viewer, checked_id) returned _ {
      viewer.id == caller.id and checked_id == id and checked.is_on_team(caller.id, id)
        and checked.trace_at((id, name)) is some(stored) and identical(sent, stored.file)
    }
  }

  trace = database.read(request, state => access.viewer_for(state, caller, id).trace(state, name))
  (version, size) = (version_of(trace), trace.file.blob.size)

  // Only a request with If-Range gets a range, so that nobody joins parts of two uploads.
  has_if_range = request.header("if-range") is not none
  wanted = request.check_preconditions(http.Version {
    ..version,
    size: if has_if_range { size } else { none },
  })

  (first, upto) = match wanted {
    :full => (0, size)
    :partial(first, upto) => (first, upto)
    :not_modified =>
      return out.send(wanted.empty_response(version).header("cache-control", "private, no-store"))
    :precondition_failed => fail condition_failed()
    :unsatisfiable => fail http.range_error(size)
  }

  head = http.user_file_download("text/csv; charset=utf-8", name, [])
    .header("etag", version.etag())
    .header("accept-ranges", "bytes")

  file = stored_files.open(trace)
  out.send_with(head, to => {
    if wanted is :full { to.set_length(size) } else { to.set_range(first, upto, size) }
    file.read_with(first, upto - first, chunk => to.add(chunk))
  })
}

fn delete(caller: SignedIn<Text>, request: Request, id: Str, name: TraceName) -> Response {
  database.write(request, caller, (state, tx) => {
    _ = access.writer_for(state, tx, id).trace(state, name)  // This fails unless there is one.
    state.remove_trace(tx, id, name)
    http.empty(204)
  })
}
