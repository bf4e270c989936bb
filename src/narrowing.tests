// `plain_report` and `problems_of` are in reports.tests.
import ./samples { Step, between, each_timeout, messages_of, scripted }

test "a pair that crosses a window's edge is kept whole, and so is one that spans the window" {
  messages = scripted(">c@0us >a@5us <a@10us >b@19us <b@25us <c@30us")
  report = report_within(messages, none, between(10, 20))
  expect report.pairs.map(it => (it.request.line, it.response.line, it.latency_us))
    == [(3, 4, 5), (5, 6, 6), (2, 7, 30)]
  expect report.problems.is_empty() and report.unanswered.is_empty()
}

test "a pair whose clock went back is in the window of either message" {
  window = each(between(0, 10), between(20, 30))
  expect report_within(scripted(">a@25us <a@5us"), none, window).pairs.size == 1
}

test "a reuse and an ambiguous pair stay so when the other request is outside the window" {
  messages = scripted(">a@0us >a@10us <a@20us <a@30us")
  later = report_within(messages, none, between(10, 20))
  expect problems_of(later) == ["reused_id 3"] and later.problems[0].open_request?.line == 2
  expect later.pairs.map(it => (it.request.line, it.latency_us, it.ambiguous))
    == [(2, 20, true), (3, 20, true)]

  earlier = report_within(messages, none, between(0, 10))
  expect earlier.problems.is_empty() and earlier.pairs is [Pair { ambiguous: true, .. }]
}

test "a request times out by a line outside the window, and a late response by its own time" {
  messages = scripted(">a@0us <a@2000us")
  earlier = report_within(messages, 1, between(none, 10))
  expect problems_of(earlier) == ["timed_out 2"] and earlier.unanswered.is_empty()

  later = report_within(messages, 1, between(1_001, none))
  expect problems_of(later) == ["orphan_response 3"] and later.problems[0].late_for?.line == 2

  // The request's time runs out at 1,000.
  expect problems_of(report_within(messages, 1, between(each(10, 1_000), none)))
    == ["timed_out 2", "orphan_response 3"]
}

test "a narrowed report agrees with a plain version" (steps: List<Step>, since: u16?, until: u16?) {
  (messages, timeout_ms, window) = (messages_of(steps), each_timeout(), between(since, until))
  var earlier = Set<Int>(), later = Set<Int>(), lines = Set<Int>()
  for at, step in steps {
    line = messages[at].line
    if since is some(start) and step.micros < start { earlier.add(line) }
    if until is some(end) and step.micros >= end { later.add(line) }
    if not earlier.has(line) and not later.has(line) { lines.add(line) }
  }

  var running = Set<Int>()
  for at, step in steps {
    if Int(step.micros) + 1_000 * (timeout_ms else break) >= (since else break) {
      running.add(messages[at].line)
    }
  }

  whole = plain_report(messages, timeout_ms)
  expect report_within(messages, timeout_ms, window) == Report {
    timeout_ms,
    window,
    pairs: whole.pairs.filter(it => {
      lines.has(it.request.line)
        or lines.has(it.response.line)
        or (earlier.has(it.request.line) and later.has(it.response.line))
    }),
    problems: whole.problems.filter(it => {
      line = it.message.line
      lines.has(line) or (it.kind is :timed_out and earlier.has(line) and running.has(line))
    }),
    unanswered: whole.unanswered.filter(it => lines.has(it.request.line)),
  }
}
