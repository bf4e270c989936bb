// Closes the account of a member whom strangers have put on more teams than one change to the store
// could rewrite.
import exec
import io
import tasks
import ./built { add_teammate, ensure, investigate, sign_up }

// With the longest title, their investigations come to over the 64 MiB that a change may write.
const strangers = 85

// Waits up to 30 s for `path` to be gone.
fn disappears(path: Path) -> Bool {
  for _ in 0..30 {
    if not io.exists(path) { return true }
    _ = Timer.sleep(1s)
  }

  false
}

fn main() {
  server = built.start(shows_log: false)
  ann = sign_up("ann")

  // Nobody else can see what she leads alone, so this watches its trace's file.
  _ = ann.request("/investigations/{investigate(ann)}/traces/t", built.put(built.header))
  [file] = io.list_names("data/blobs").filter(name => not name.starts_with("-"))
    else panic("one file is stored")

  for number in 0..strangers {
    stranger = sign_up("stranger{number}")
    _ = tasks.map_index(1_000, max_tasks: 64, _ => {
      add_teammate(stranger, investigate(stranger, "📡".repeat(200)), "ann")
    })
  }

  built.close_account(ann)
  ensure(disappears("data/blobs/{file}"), "Ann's investigation goes with her account")
  _ = exec.stop(server, :kill, 0s)
}
