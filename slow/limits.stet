// Reaches a lead's limits of 5,000 traces and 1 GiB. It needs that much disk.
import exec
import tasks
import web
import /test/built {
  add_teammate, ensure, header, investigate, max_trace_bytes, padded_to_limit, put, sign_up,
}

// Fills one of a new lead's investigations with `count` copies of `file`, the most that fit. One
// more upload then gets the status `refusal`, even from a teammate in another investigation.
fn check_limit(name: Str, file: Str, count: Int, refusal: Int) {
  (lead, teammate) = (sign_up(name), sign_up("{name}_mate"))
  (full, shared) = (investigate(lead), investigate(lead))
  add_teammate(lead, shared, "{name}_mate")
  _ = tasks.map_index(count, max_tasks: 4, number => {
    _ = lead.request("/investigations/{full}/traces/{number}", put(file))
  })

  one_more: Url = "/investigations/{shared}/traces/t"
  ensure(teammate.send(one_more, put(file)).status() == refusal, "one more trace is refused")
  careful = web.Request { ..put(file), headers: [("if-match", "*")] }
  ensure(teammate.send(one_more, careful).status() == 412, "a false condition needs no room")
  replaced = lead.send("/investigations/{full}/traces/0", put(file))
  ensure(replaced.status() == 200, "a trace can be replaced at the limit")

  _ = lead.request("/investigations/{full}", web.Request { method: "DELETE" })
  ensure(teammate.send(one_more, put(file)).status() == 201, "deleting traces makes room")
}

fn main() {
  server = built.start(shows_log: false)
  check_limit("ann", header, 5_000, 507)
  check_limit("bo", padded_to_limit(header), (1 << 30) / max_trace_bytes, 403)
  _ = exec.stop(server, :kill, 0s)
}
