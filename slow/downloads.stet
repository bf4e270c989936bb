// Times downloads as other teams fill the server, and after its data is copied. It needs 3 GiB of
// disk.
import exec
import io
import settings
import tasks
import web
import /test/built { ensure, header, investigate, padded_to_limit, put, sign_up }

fn time_download(api: web.Client, trace: Url, file: Str) -> Duration {
  started = Clock.monotonic()
  download = api.request(trace, web.Request {})
  taken = Clock.monotonic() - started
  ensure(download.status == 200 and download.text() == file, "a download has its own bytes")
  taken
}

fn median(times: [Duration]) -> Duration { times.sorted()[times.size / 2] }

// The margin is for noise. Work for each stored file would be far past it.
fn ensure_as_fast(before: Duration, after: Duration, change: Str) {
  Console.print("a download took {before} before {change}, and {after} after")
  ensure(after <= before * 2 + 1ms, "a download takes as long after {change}")
}

fn check_other_teams() {
  ann = sign_up("ann")
  trace: Url = "/investigations/{investigate(ann)}/traces/t"
  file = "{header}2027-01-07T08:00:00Z,request,7\n"
  _ = ann.request(trace, put(file))
  before = median(List.filled_by(201, _ => time_download(ann, trace, file)))

  for number in 0..4 {
    lead = sign_up("lead{number}")
    id = investigate(lead)
    _ = tasks.map_index(5_000, max_tasks: 16, name => {
      _ = lead.request("/investigations/{id}/traces/{name}", put(header))
    })
  }

  after = median(List.filled_by(201, _ => time_download(ann, trace, file)))
  ensure_as_fast(before, after, "others stored 20,000 traces")
}

// These all have the largest size, and different bytes.
fn numbered_trace(number: Int) -> Text {
  padded_to_limit("{header}2027-01-07T08:00:00Z,request,{number}\n")
}

fn time_largest(api: web.Client, id: Str) -> List<Duration> {
  List.filled_by(100, n => time_download(api, "/investigations/{id}/traces/{n}", numbered_trace(n)))
}

// Stops the server, and starts it on a copy of its data, in which every file has a new date.
fn restart_on_copy(server: exec.Child) -> exec.Child {
  ensure(exec.stop(server, :term, 10s) is :exited(0), "the server stops cleanly")
  data = settings.path("DATA") else panic("DATA isn't set")
  original: Path = "{data}.original"
  io.rename(data, original)
  _ = exec.output("cp -r -- {exec.any_argument(original)} {exec.any_argument(data)}")
  io.remove_tree(original)
  built.start(shows_log: false)
}

fn main() {
  var server = built.start(shows_log: false)
  check_other_teams()

  bo = sign_up("bo")
  id = investigate(bo)
  for n in 0..100 {
    _ = bo.request("/investigations/{id}/traces/{n}", put(numbered_trace(n)))
  }

  before = time_largest(bo, id)
  server = restart_on_copy(server)
  after = time_largest(bo, id)
  ensure_as_fast(median(before), median(after), "its data was copied")
  ensure(after.all(taken => taken < 500ms), "no download is slow after its data was copied")
  _ = exec.stop(server, :kill, 0s)
}
