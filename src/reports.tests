import ./samples { Step, each_timeout, messages_of, scripted }

fn pairs_of(script: Str) -> List<Pair> { report_on(scripted(script), none).pairs }

test "a tie has a latency of 0, and a clock that went back gives none" {
  expect pairs_of(">a@5us <a@5us >a@5us <a@4us >a@4us <a@9us").map(pair => pair.latency_us)
    == [0, none, 5]
}

test "a latency may span all the years that a timestamp can have" {
  messages = traces.parse("""
    timestamp,direction,transaction_id
    0000-01-01T00:00:00Z,request,7
    9999-12-31T23:59:59.999999Z,response,7
    """)

  report = report_on(messages, none)
  expect report.pairs[0].latency_us == 315_569_519_999_999_999
  expect json.encode(report.pairs).contains("9999-12-31T23:59:59.999999Z")
}

test "pairs are ambiguous from a reuse until the ID is free again" {
  expect pairs_of(">a <a >a >b >a <b <a >a <a <a >a <a").map(pair => pair.ambiguous)
    == [false, false, true, true, true, false]
}

fn problems_of(report: Report) -> List<Text> {
  report.problems.map(it => "{it.kind} {it.message.line}")
}

test "a request that timed out is listed at its own line, after its reuse" {
  report = report_on(scripted(">a@0us >a@600us <a@1300us >b@1400us >b@1500us >c@3000us"), 1)
  expect problems_of(report)
    == ["timed_out 2", "reused_id 3", "timed_out 5", "reused_id 6", "timed_out 6"]
  expect report.pairs is [Pair { latency_us: some(700), ambiguous: true, .. }]
  expect report.unanswered.map(it => it.request.line) == [7]
}

test "a request stays closed when the clock goes back" {
  report = report_on(scripted(">a@0us >b@1001us <a@5us"), 1)
  expect problems_of(report) == ["timed_out 2", "orphan_response 4"]
  expect report.problems[1].late_for == report.problems[0].message
}

test "a late response after its ID's next request is taken for that request's" {
  report = report_on(scripted(">a@0us >a@2000us <a@2001us <a@2500us"), 1)
  expect report.pairs is [Pair { latency_us: some(1), ambiguous: false, .. }]
  expect problems_of(report) == ["timed_out 2", "orphan_response 5"]
  expect report.problems[1].late_for is none
}

test "one timestamp far in the future times out just the requests that are open then" {
  var messages = scripted(">a >b <b <c >b <b")
  messages[3].timestamp += 24h * 365_000
  report = report_on(messages, 86_400_000)
  expect problems_of(report) == ["timed_out 2", "orphan_response 5"] and report.pairs.size == 2
}

// A slow, plain version, which keeps one list of the open requests.
fn plain_report(messages: [Message], timeout_ms: TimeoutMs?) -> Report {
  var report = Report { timeout_ms }, open = List<Message>(), doubtful_lines = Set<Int>()
  for message in messages {
    for request in copy open {
      if message.timestamp - request.timestamp <= 1ms * (timeout_ms else break) { continue }
      open.retain(it => it.line != request.line)
      report.problems.push(Problem {
        kind: :timed_out,
        transaction_id: request.transaction_id,
        message: Place { line: request.line, timestamp: request.timestamp },
      })
    }

    transaction_id = message.transaction_id
    here = Place { line: message.line, timestamp: message.timestamp }
    rivals = open.filter(request => request.transaction_id == transaction_id)
    oldest = rivals.first().map(it => Place { line: it.line, timestamp: it.timestamp })
    if message.direction is :request {
      open.push(message)
      if oldest is none { continue }
      report.problems.push(Problem {
        kind: :reused_id,
        transaction_id,
        message: here,
        open_request: oldest,
      })

      for request in rivals + [message] { doubtful_lines.add(request.line) }
    } else if oldest is some(request) {
      open.retain(it => it.line != request.line)
      micros = here.timestamp.micros() - request.timestamp.micros()
      report.pairs.push(Pair {
        transaction_id,
        request,
        response: here,
        latency_us: if micros < 0 { none } else { micros },
        ambiguous: doubtful_lines.has(request.line),
      })
    } else {
      var orphan = Problem { kind: :orphan_response, transaction_id, message: here }
      previous =
        messages.last_where(it => it.line < here.line and it.transaction_id == transaction_id)
      if previous is some(it) and it.direction is :request {
        orphan.late_for = Place { line: it.line, timestamp: it.timestamp }
      }

      report.problems.push(orphan)
    }
  }

  report.problems.sort_by(it => it.message.line)
  report.unanswered = open.map(it => Unanswered {
    transaction_id: it.transaction_id,
    request: Place { line: it.line, timestamp: it.timestamp },
  })

  report
}

test "the report agrees with a plain version" (steps: List<Step>) {
  (messages, timeout_ms) = (messages_of(steps), each_timeout())
  expect report_on(messages, timeout_ms) == plain_report(messages, timeout_ms)
}

test "no message is left out of the report, or accounted for twice" (steps: List<Step>) {
  report = report_on(messages_of(steps), each_timeout())
  lines = report.pairs.flat_map(pair => [pair.request.line, pair.response.line])
    + report.problems.filter(it => it.kind is not :reused_id).map(it => it.message.line)
    + report.unanswered.map(it => it.request.line)

  expect lines.sorted() == messages_of(steps).map(message => message.line)
}
