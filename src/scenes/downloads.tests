// Sending a trace back as it was uploaded.
import tasks
import server/scenarios { TestClient, kill, start, wait }
import ./helpers { capture, investigate, one_pair, sign_up, upload_pair, with_server }

data DiskWork { names_listed: Int, files_opened: Int, reads: Int }

fn disk_work_so_far() -> DiskWork {
  var names_listed = 0
  for call in Fs.list.calls {
    if call.result is some(:ok(names)) { names_listed += names.size }
  }

  for call in Fs.list_with_stat.calls {
    if call.result is some(:ok(entries)) { names_listed += entries.size }
  }

  DiskWork {
    names_listed,
    files_opened: Disk.open.calls.size,
    reads: Disk.read_at.calls.size + Disk.read_at_yielding.calls.size,
  }
}

// Checks that `trace` downloads as `file`, and returns what that asked of the disk.
fn work_of_download(client: TestClient, trace: Str, file: Str) -> DiskWork {
  before = disk_work_so_far()
  expect client.get(trace).body == file
  after = disk_work_so_far()
  DiskWork {
    names_listed: after.names_listed - before.names_listed,
    files_opened: after.files_opened - before.files_opened,
    reads: after.reads - before.reads,
  }
}

test "a download has an ETag, and can be resumed until it's replaced" with scenarios {
  replacement = each(one_pair("7", 1), capture)
  with_server(() => {
    ann = sign_up("ann")
    trace = "{investigate(ann)}/traces/t.csv"
    expect ann.put(trace, capture, :text).status() == 201
    whole = ann.get(trace)
    tag = whole.header("etag")
    expect whole.header("content-type") == "text/csv; charset=utf-8"
    expect whole.header("content-disposition").starts_with(`attachment; filename="t.csv"`)
    expect ann.with_header("if-none-match", tag).get(trace).status() == 304
    expect ann.with_header("range", "bytes=10-").get(trace).body == capture

    kill()
    start([])
    resuming = ann.with_header("if-range", tag)
    rest = resuming.with_header("range", "bytes=10-").get(trace)
    expect rest.status() == 206 and rest.body == capture[10..]
    expect resuming.with_header("range", "bytes={capture.size}-").get(trace).status() == 416

    expect ann.put(trace, replacement, :text).status() == 200
    for client in [
      resuming.with_header("range", "bytes=10-"),
      ann.with_header("if-none-match", tag),
    ] {
      fresh = client.get(trace)
      expect fresh.status() == 200 and fresh.body == replacement and fresh.header("etag") != tag
    }

    expect ann.with_header("if-match", tag).get(trace).status() == 412
  })
}

test "a download has its own bytes, among files that are the same or nearly so" with scenarios {
  with_server(() => {
    clients = [sign_up("ann"), sign_up("bo")]
    paths = clients.map(client => investigate(client))
    files = [one_pair("7", 1), one_pair("7", 2), one_pair("7", 1) + "\n"]
    _ = tasks.map_index(6, i => {
      expect clients[i % 2].put("{paths[i % 2]}/traces/{i / 2}", files[i / 2], :text).status()
        == 201
    })

    for i in 0..6 {
      expect clients[i % 2].get("{paths[i % 2]}/traces/{i / 2}").body == files[i / 2]
    }

    expect clients[0].delete(paths[0]).status() == 204
    wait(1m)
    for i, file in files { expect clients[1].get("{paths[1]}/traces/{i}").body == file }
  })
}

// A scene has no real time, so slow/downloads.stet measures that.
test "a download asks no more of the disk once other teams have stored traces" with scenarios {
  with_server(() => {
    (ann, cy) = (sign_up("ann"), sign_up("cy"))
    (trace, others) = ("{investigate(ann)}/traces/t", investigate(cy))
    expect ann.put(trace, one_pair("7", 0), :text).status() == 201
    alone = work_of_download(ann, trace, one_pair("7", 0))
    expect alone.files_opened == 1

    for i in 1..=5 { expect upload_pair(cy, others, i).status() == 201 }
    expect work_of_download(ann, trace, one_pair("7", 0)) == alone
  })
}
