// Closes the account of a member whom strangers have put on more teams than one change to the store
// could rewrite.
import exec
import io
import tasks
import ./built { add_teammate, ensure, investigate, sign_up }

// With the longest title, their investigations come to over the 64 MiB that a change may write.
const strangers = 85

const trace_bytes = 1 << 20

// Whether the folder that server/attachments keeps its files in is large enough to hold the trace.
fn has_trace() -> Bool {
  io.walk("data/blobs", _ => true).sum(entry => entry.stat.size) >= trace_bytes
}

// Waits up to 30 s for the trace to be gone.
fn trace_disappears() -> Bool {
  for _ in 0..30 {
    if not has_trace() { return true }
    _ = Timer.sleep(1s)
  }

  false
}

fn main() {
  server = built.start(shows_log: false)
  ann = sign_up("ann")

  // Nobody else can see what she leads alone, so this watches its trace's file.
  file = built.header.pad_end(trace_bytes, '\n')
  _ = ann.request("/investigations/{investigate(ann)}/traces/t", built.put(file))
  ensure(has_trace(), "her trace's file is stored")

  for number in 0..strangers {
    stranger = sign_up("stranger{number}")
    _ = tasks.map_index(1_000, max_tasks: 64, _ => {
      add_teammate(stranger, investigate(stranger, "📡".repeat(200)), "ann")
    })
  }

  built.close_account(ann)
  ensure(trace_disappears(), "Ann's investigation goes with her account")
  _ = exec.stop(server, :kill, 0s)
}
