// Closes the account of a member whom strangers have put on more teams than one change to the store
// could rewrite.
import exec
import tasks
import web
import ./built { add_teammate, ensure, investigate, sign_up }

// With the longest title, their investigations come to over the 64 MiB that a change may write.
const strangers = 85

// Waits up to 30 s for `path` to be gone.
fn disappears(client: web.Client, path: Url) -> Bool {
  for _ in 0..30 {
    if client.send(path, web.Request {}).status() == 404 { return true }
    _ = Timer.sleep(1s)
  }

  false
}

fn main() {
  server = built.start(shows_log: false)
  (ann, bo) = (sign_up("ann"), sign_up("bo"))
  id = investigate(ann)
  add_teammate(ann, id, "bo")
  for number in 0..strangers {
    stranger = sign_up("stranger{number}")
    _ = tasks.map_index(1_000, max_tasks: 64, _ => {
      add_teammate(stranger, investigate(stranger, "📡".repeat(200)), "ann")
    })
  }

  built.close_account(ann)
  ensure(disappears(bo, "/investigations/{id}"), "Ann's investigation goes with her account")
  _ = exec.stop(server, :kill, 0s)
}
