// Why a report keeps its rules. The matcher's claims go by position, and the report's go by line.
part of reports

spec fn is_matched(
  messages: [Message],
  timeout_ms: TimeoutMs?,
  expiries: [Size],
  outcomes: [Outcome],
) -> Bool {
  outcomes.size == messages.size == expiries.size
    and every at in 0..messages.size { timeouts.is_expiry(messages, timeout_ms, at, expiries[at]) }
    and every at in 0..messages.size { matching.is_right(messages, expiries, outcomes, at) }
    and every j in 0..messages.size {
      every i in 0..j { messages[i].line < messages[j].line }
    }
}

// Whether the lines go up, and each answer or reuse is of an earlier message.
spec fn points_back(messages: [Message], outcomes: [Outcome]) -> Bool {
  outcomes.size == messages.size and every at in 0..messages.size {
    (if outcomes[at] is :answers(earlier) | :reuses(earlier) { earlier < at })
      and every i in 0..at { messages[i].line < messages[at].line }
  }
}

spec fn is_pair_at(pair: Pair, messages: [Message], outcomes: [Outcome], at: Int) -> Bool {
  0 <= at < min(messages.size, outcomes.size)
    and outcomes[at] is :answers(request)
    and request < at
    and pair.shows(messages[request], messages[at])
    and pair.ambiguous == is_in_reuse(outcomes, request, at)
}

// Whether `pairs` has one pair for each answer before position `end`, in order.
spec fn lists_pairs(pairs: [Pair], messages: [Message], outcomes: [Outcome], end: Int) -> Bool {
  end <= outcomes.size
    and every pair in pairs {
      any at in 0..end { is_pair_at(pair, messages, outcomes, at) }
    }
    and every at in 0..end {
      if outcomes[at] is :answers(_) {
        any pair in pairs { is_pair_at(pair, messages, outcomes, at) }
      }
    }
    and is_ascending(pairs.map(it => it.response.line))
}

spec fn is_ascending(lines: [Int]) -> Bool {
  every later in 0..lines.size {
    every earlier in 0..later { lines[earlier] < lines[later] }
  }
}

spec fn Report.marks_answered(self, marks: [Bool], messages: [Message]) -> Bool {
  marks.size == messages.size
    and every at in 0..messages.size { marks[at] == @is_answered(messages[at]) }
}

proof fn same_lines_are_too_late(
  report: Report,
  messages: [Message],
  expiries: [Size],
  outcomes: [Outcome],
) {
  require is_matched(messages, report.timeout_ms, expiries, outcomes)

  claim every request in 0..messages.size {
    expiries[request] == messages.size
      or report.is_past_timeout(messages[request], messages[expiries[request]])
  }

  claim every request in 0..messages.size {
    every at in 0..messages.size {
      if report.is_past_timeout(messages[request], messages[at]) { expiries[request] <= at }
    }
  }
}

proof fn same_requests_await(
  report: Report,
  messages: [Message],
  expiries: [Size],
  outcomes: [Outcome],
) {
  require is_matched(messages, report.timeout_ms, expiries, outcomes),
    lists_pairs(report.pairs, messages, outcomes, messages.size)

  claim every request in 0..messages.size {
    every at in 0..messages.size {
      report.awaits(messages, messages[request], messages[at])
        == matching.awaits(messages, expiries, outcomes, request, at)
    }
  }
}

proof fn pairs_keep_rules(
  report: Report,
  messages: [Message],
  expiries: [Size],
  outcomes: [Outcome],
) {
  require is_matched(messages, report.timeout_ms, expiries, outcomes),
    lists_pairs(report.pairs, messages, outcomes, messages.size)

  claim report.matches_each_once()
  claim report.pairs_real_messages(messages)
  claim report.answers_oldest_request(messages)
  claim report.has_no_pair_over_timeout()

  same_requests_await(report, messages, expiries, outcomes)
}

// Whether the message at `at` is a request that expires, and is never answered.
spec fn times_out(messages: [Message], expiries: [Size], outcomes: [Outcome], at: Int) -> Bool {
  matching.is_unanswered(messages, outcomes, at, messages.size)
    and at < expiries.size
    and expiries[at] < messages.size
}

spec fn has_problem(
  kind: ProblemKind,
  messages: [Message],
  expiries: [Size],
  outcomes: [Outcome],
  at: Int,
) -> Bool {
  0 <= at < outcomes.size and match kind {
    :reused_id => outcomes[at] is :reuses(_)
    :orphan_response => outcomes[at] is :orphan | :late(_)
    :timed_out => times_out(messages, expiries, outcomes, at)
  }
}

spec fn is_problem_at(problem: Problem, messages: [Message], outcomes: [Outcome], at: Int) -> Bool {
  0 <= at < min(messages.size, outcomes.size)
    and problem.shows(messages[at])
    and (if problem.kind is :reused_id and outcomes[at] is :reuses(oldest) {
      oldest < at and problem.open_request is some(place) and place.is_of(messages[oldest])
    } else {
      problem.open_request is none
    })
    and if outcomes[at] is :late(request) {
      request < at and problem.late_for is some(place) and place.is_of(messages[request])
    } else {
      problem.late_for is none
    }
}

// Whether `problems` has just the problems of the messages before position `end`.
spec fn lists_problems(
  problems: [Problem],
  messages: [Message],
  expiries: [Size],
  outcomes: [Outcome],
  end: Int,
) -> Bool {
  end <= messages.size
    and every problem in problems {
      any at in 0..end {
        is_problem_at(problem, messages, outcomes, at)
          and has_problem(problem.kind, messages, expiries, outcomes, at)
      }
    }
    and every at in 0..end {
      every kind: ProblemKind {
        if has_problem(kind, messages, expiries, outcomes, at) {
          any problem in problems {
            problem.kind == kind and problem.message.line == messages[at].line
          }
        }
      }
    }
}

// Whether a request that isn't answered is flagged as timed out exactly when it expires.
spec fn Report.flags_expired(self, messages: [Message], expiries: [Size]) -> Bool {
  expiries.size == messages.size and every at, message in messages {
    if message.direction is :request and not @is_answered(message) {
      @flags(message, :timed_out) == (expiries[at] < messages.size)
    }
  }
}

proof fn same_messages_are_flagged(
  report: Report,
  messages: [Message],
  expiries: [Size],
  outcomes: [Outcome],
) {
  require is_matched(messages, report.timeout_ms, expiries, outcomes)
  require lists_problems(report.problems, messages, expiries, outcomes, messages.size)

  claim every at in 0..messages.size {
    every kind: ProblemKind {
      report.flags(messages[at], kind) == has_problem(kind, messages, expiries, outcomes, at)
    }
  }
}

proof fn problems_keep_rules(
  report: Report,
  messages: [Message],
  expiries: [Size],
  outcomes: [Outcome],
) {
  require is_matched(messages, report.timeout_ms, expiries, outcomes),
    lists_pairs(report.pairs, messages, outcomes, messages.size)
  require lists_problems(report.problems, messages, expiries, outcomes, messages.size)

  claim report.flags_orphans(messages)
  claim report.flags_reused_ids(messages)
  claim report.flags_real_messages(messages)

  same_requests_await(report, messages, expiries, outcomes)
}

proof fn timeouts_keep_rules(
  report: Report,
  messages: [Message],
  expiries: [Size],
  outcomes: [Outcome],
) {
  require is_matched(messages, report.timeout_ms, expiries, outcomes),
    lists_pairs(report.pairs, messages, outcomes, messages.size)
  require lists_problems(report.problems, messages, expiries, outcomes, messages.size)

  claim report.flags_timeouts(messages)
  claim report.marks_late_responses(messages)

  same_lines_are_too_late(report, messages, expiries, outcomes)
  same_messages_are_flagged(report, messages, expiries, outcomes)
}

// Whether, before position `end`, the message at `request` reused an ID or had its own reused.
spec fn is_in_reuse(outcomes: [Outcome], request: Int, end: Int) -> Bool {
  any at in 0..min(end, outcomes.size) {
    outcomes[at] is :reuses(oldest) and (at == request or oldest == request)
  }
}

spec fn marks_reuses(marks: [Bool], outcomes: [Outcome], end: Int) -> Bool {
  marks.size == outcomes.size and every at, mark in marks { mark == is_in_reuse(outcomes, at, end) }
}

proof fn marks_keep_rule(
  report: Report,
  messages: [Message],
  expiries: [Size],
  outcomes: [Outcome],
) {
  require is_matched(messages, report.timeout_ms, expiries, outcomes),
    lists_pairs(report.pairs, messages, outcomes, messages.size)

  claim report.marks_ambiguous_pairs(messages)

  same_requests_await(report, messages, expiries, outcomes)
}

proof fn nothing_goes_missing(
  report: Report,
  messages: [Message],
  expiries: [Size],
  outcomes: [Outcome],
) {
  require is_matched(messages, report.timeout_ms, expiries, outcomes),
    lists_pairs(report.pairs, messages, outcomes, messages.size)
  require lists_problems(report.problems, messages, expiries, outcomes, messages.size)
  require report.lists_unanswered(messages)

  claim report.accounts_for(messages)
}
