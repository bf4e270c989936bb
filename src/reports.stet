// Builds a trace's match report. narrowing.stet narrows one to a window, and report_pages.stet cuts
// one into pages.
import json { Json }
import ./matching { Outcome }
import ./timeouts { TimeoutMs }
import ./traces { Message }
import ./windows { Window }

part narrowing, report_rules, window_rules, proofs/reports, proofs/windows

// Where a message is in the uploaded file, and when it was captured.
pub data Place { line: Size, timestamp: Moment }

// A pair is `ambiguous` if its request was ever open together with another of the same ID. The
// response may then really belong to that one.
pub data Pair {
  transaction_id: Text,
  request: Place,
  response: Place,
  latency_us: Int?,
  ambiguous: Bool,
}

pub Pair is Json { writes_null = true }

pub type ProblemKind = orphan_response | reused_id | timed_out

// For a reused ID, `open_request` is the oldest request that was still waiting. For an orphan,
// `late_for` is the previous message with its ID, if that's a request.
pub data Problem {
  kind: ProblemKind,
  transaction_id: Text,
  message: Place,
  open_request: Place? = none,
  late_for: Place? = none,
}

pub Problem is Json { writes_null = true }

// A request that's still open when the trace ends.
pub data Unanswered { transaction_id: Text, request: Place }

// Each list is in the order of the trace, which for a pair goes by its response. A request that's
// both a reuse and timed out has two problems, in that order.
pub data Report {
  timeout_ms: TimeoutMs?,
  window: Window = Window {},
  pairs: List<Pair> = [],
  problems: List<Problem> = [],
  unanswered: List<Unanswered> = [],
}

pub fn report_on(messages: [Message], timeout_ms: TimeoutMs?) -> Report {
  // A report names each message by its line.
  require every i in 1..messages.size { messages[i - 1].line < messages[i].line }

  claim result.timeout_ms == timeout_ms
  claim result.matches_each_once()
  claim result.pairs_real_messages(messages)
  claim result.answers_oldest_request(messages)
  claim result.flags_orphans(messages)
  claim result.flags_reused_ids(messages)
  claim result.flags_timeouts(messages)
  claim result.marks_late_responses(messages)
  claim result.flags_real_messages(messages)
  claim result.lists_problems_in_order()
  claim result.lists_unanswered(messages)
  claim result.marks_ambiguous_pairs(messages)
  claim result.accounts_for(messages)
  claim result.has_no_pair_over_timeout()

  expiries = timeouts.expiries(messages, timeout_ms)
  outcomes = matching.match_messages(messages, expiries)

  // A request is listed at its own line, so the other lists have to know which are answered later.
  var report = Report { timeout_ms }
  is_answered = report.add_pairs(messages, outcomes)
  report.add_problems(messages, expiries, outcomes, is_answered)
  report.add_unanswered(messages, expiries, is_answered)

  proof pairs_keep_rules(report, messages, expiries, outcomes)
  proof problems_keep_rules(report, messages, expiries, outcomes)
  proof timeouts_keep_rules(report, messages, expiries, outcomes)
  proof marks_keep_rule(report, messages, expiries, outcomes)
  proof nothing_goes_missing(report, messages, expiries, outcomes)
  report
}

// Lists each response that answers a request. Returns, for each message, whether it was answered.
fn Report.add_pairs(edit self, messages: [Message], outcomes: [Outcome]) -> List<Bool> {
  proved require @pairs.is_empty(), points_back(messages, outcomes)

  claim lists_pairs(@pairs, messages, outcomes, messages.size)
  claim @marks_answered(result, messages)

  var is_answered = List.filled(messages.size, false)
  var shares_id = List.filled(messages.size, false)
  for at, message in messages {
    invariant lists_pairs(@pairs, messages, outcomes, at)
    invariant marks_reuses(shares_id, outcomes, at)

    match outcomes[at] {
      :opens | :orphan | :late(_) => {}
      :reuses(oldest) => {
        // Any other open request with this ID was marked when it arrived.
        shares_id[oldest] = true
        shares_id[at] = true
      }
      :answers(request) => {
        is_answered[request] = true
        @pairs.push(pair(messages[request], message, shares_id[request]))
      }
    }
  }

  is_answered
}

// Lists the reuses, the orphans, and the requests whose time ran out before any answer.
fn Report.add_problems(
  edit self,
  messages: [Message],
  expiries: [Size],
  outcomes: [Outcome],
  is_answered: [Bool],
) {
  proved require @problems.is_empty(), is_matched(messages, @timeout_ms, expiries, outcomes)
  proved require lists_pairs(@pairs, messages, outcomes, messages.size),
    @marks_answered(is_answered, messages)

  claim lists_problems(@problems, messages, expiries, outcomes, messages.size)
  claim @lists_problems_in_order()

  for at, message in messages {
    match outcomes[at] {
      :opens | :answers(_) => {}
      :reuses(oldest) => {
        @problems.push(problem(:reused_id, message, open_request: place_of(messages[oldest])))
      }
      :orphan => @problems.push(problem(:orphan_response, message))
      :late(request) => {
        @problems.push(problem(:orphan_response, message, late_for: place_of(messages[request])))
      }
    }

    if message.direction is :request and not is_answered[at] and expiries[at] < messages.size {
      @problems.push(problem(:timed_out, message))
    }
  }
}

// Lists the requests that are still open when the trace ends.
fn Report.add_unanswered(edit self, messages: [Message], expiries: [Size], is_answered: [Bool]) {
  proved require @unanswered.is_empty(), @marks_answered(is_answered, messages)
  proved require @flags_expired(messages, expiries)

  claim @lists_unanswered(messages)

  for at, message in messages {
    if message.direction is :response or is_answered[at] or expiries[at] < messages.size {
      continue
    }

    @unanswered.push(Unanswered {
      transaction_id: message.transaction_id,
      request: place_of(message),
    })
  }
}

// A pair has no latency if the capture's clock went back between its messages.
fn pair(request: Message, response: Message, ambiguous: Bool) -> Pair {
  claim (result.latency_us is none) == (response.timestamp < request.timestamp)
  claim if result.latency_us is some(micros) {
    micros >= 0 and micros == response.timestamp.micros() - request.timestamp.micros()
  }

  elapsed = response.timestamp - request.timestamp
  Pair {
    transaction_id: request.transaction_id,
    request: place_of(request),
    response: place_of(response),
    latency_us: if elapsed >= 0s { elapsed.micros() } else { none },
    ambiguous,
  }
}

fn problem(
  kind: ProblemKind,
  message: Message,
  open_request: Place? = none,
  late_for: Place? = none,
) -> Problem {
  Problem {
    kind,
    transaction_id: message.transaction_id,
    message: place_of(message),
    open_request,
    late_for,
  }
}

fn place_of(message: Message) -> Place {
  Place { line: message.line, timestamp: message.timestamp }
}
