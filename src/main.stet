// A service that pairs the responses in a signal trace with their requests. NOTES.md lists the
// rules that must always hold.

import cores
import settings
import system
import server/attachments
import server/auth
import server/cached
import server/config
import server/http
import server/members
import server/private_rows
import server/saved_state
import server/saved_state_disk
import server/store
import ./access
import ./accounts
import ./findings
import ./investigations
import ./privacy
import ./reports
import ./state { database, State }
import ./uploads

// A stored trace can only be read for someone on its investigation's team. That takes this claim
// and those in access.stet. `remove_trace` and `rules` look only at a trace's version and size,
// and return nothing. This trusts sign-in, and doesn't follow what has been read, as into the
// cache.
claim never uses private_rows.read_as except [
  access.viewer_for,
  access.writer_for,
  State.remove_trace,
  State.rules,
]

// Only the library touches the disk, so nothing here can search the stored files, or rely on how
// they're laid out. It sends a file only for `download`, which claims whose file that is.
claim never uses files except [
  saved_state_disk.open,
  saved_state.Store,
  saved_state.Database.attend,
  store.DiskReads,
  attachments.create_many,
  attachments.send,
]

claim never uses attachments.send except [uploads.download]

// `cached_view` claims that it checks the caller before it asks the cache. No other code asks it.
claim never uses cached.any_answer except [findings.cached_view]

// Every report comes from `report_within`, and findings.stet claims that it's given the timeout and
// the window that were asked for.
claim never uses reports.report_on except [reports.report_within]

// `upload` claims that it tests a request's conditions as it stores a trace. No other code stores
// one.
claim never uses State.put_trace except [uploads.upload]

// Traces count against their investigation's lead. All of a lead's may be in one investigation,
// which is deleted in one change, so their number is kept to what a change handles well.
const store_options = saved_state.Options {
  files: attachments.Options { max_bytes_per_owner: 1 << 30, max_files_per_owner: 5_000 },
}

fn add_routes(edit router: http.Router<Text>) {
  accounts.add_routes(edit router)
  investigations.add_routes(edit router)
  uploads.add_routes(edit router)
  findings.add_routes(edit router)
  router.health("/healthz", () => true)
}

fn sign_in(request: http.SignInRequest) -> auth.SignIn<Text> {
  members.identify_caller(request, database.members())
}

// HOSTS lists the names that the server answers to, and DATA is the folder for its data.
fn main() {
  system.private_file_modes()  // so that this machine's other users can't read what it saves
  host = settings.host("HOST") else "127.0.0.1"
  port = settings.port("PORT") else 8080

  http_config = http.Config {
    max_body: 65_536,
    logged_params: ["id"],  // The log shows each write's :id, so it mustn't be a secret.
  }

  // Check the settings first, since opening the data may upgrade it, and that can't be undone.
  http_config.validate(host)
  with saved_state.Store = saved_state_disk.open(database, store_options) {
    cores.each(config.core_count(port), _ => {
      http.serve(
        host,
        port,
        http_config,
        sign_in,
        http.coded_errors,
        add_routes,
        store: database.upkeep(),
      )
    })
  }
}
