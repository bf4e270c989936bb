// Why a report keeps its rules. The matcher's claims go by position, and the report's go by line.
part of reports

spec fn is_matched(messages: [Message], expiries: [Size], outcomes: [Outcome]) -> Bool {
  outcomes.size == messages.size
    and every at in 0..messages.size { matching.is_right(messages, expiries, outcomes, at) }
    and every j in 0..messages.size {
      every i in 0..j { messages[i].line < messages[j].line }
    }
}

spec fn is_pair_at(pair: Pair, messages: [Message], outcomes: [Outcome], at: Int) -> Bool {
  0 <= at < min(messages.size, outcomes.size)
    and outcomes[at] is :answers(request)
    and request < at
    and pair.shows(messages[request], messages[at])
    and pair.ambiguous == is_in_reuse(outcomes, request, at)
}

// Whether `pairs` has one pair for each answer before position `end`, in order.
spec fn lists_pairs(pairs: [Pair], messages: [Message], outcomes: [Outcome], end: Int) -> Bool {
  end <= outcomes.size
    and every pair in pairs {
      any at in 0..end { is_pair_at(pair, messages, outcomes, at) }
    }
    and every at in 0..end {
      if outcomes[at] is :answers(_) {
        any pair in pairs { is_pair_at(pair, messages, outcomes, at) }
      }
    }
    and is_ascending(pairs.map(it => it.response.line))
}

proof fn same_requests_await(
  report: Report,
  messages: [Message],
  expiries: [Size],
  outcomes: [Outcome],
) {
  require is_matched(messages, expiries, outcomes),
    lists_pairs(report.pairs, messages, outcomes, messages.size)

  claim every request in 0..messages.size {
    every at in 0..messages.size {
      report.awaits(messages, messages[request], messages[at])
        == matching.awaits(messages, expiries, outcomes, request, at)
    }
  }
}

proof fn pairs_keep_rules(
  report: Report,
  messages: [Message],
  expiries: [Size],
  outcomes: [Outcome],
) {
  require is_matched(messages, expiries, outcomes),
    lists_pairs(report.pairs, messages, outcomes, messages.size)

  claim report.matches_each_once()
  claim report.pairs_real_messages(messages)
  claim report.answers_oldest_request(messages)

  same_requests_await(report, messages, expiries, outcomes)
}

spec fn is_problem_at(problem: Problem, messages: [Message], outcomes: [Outcome], at: Int) -> Bool {
  0 <= at < min(messages.size, outcomes.size)
    and problem.shows(messages[at])
    and match outcomes[at] {
      :reuses(oldest) => problem.kind is :reused_id
        and oldest < at
        and problem.open_request is some(place)
        and place.is_of(messages[oldest])
      :orphan | :late(_) => problem.kind is :orphan_response and problem.open_request is none
      :opens | :answers(_) => false
    }
}

// Whether `problems` has one problem for each reuse and orphan before position `end`, in order.
spec fn lists_problems(
  problems: [Problem],
  messages: [Message],
  outcomes: [Outcome],
  end: Int,
) -> Bool {
  end <= outcomes.size
    and every problem in problems {
      any at in 0..end { is_problem_at(problem, messages, outcomes, at) }
    }
    and every at in 0..end {
      if outcomes[at] is :reuses(_) | :orphan | :late(_) {
        any problem in problems { is_problem_at(problem, messages, outcomes, at) }
      }
    }
    and is_ascending(problems.map(it => it.message.line))
}

proof fn problems_keep_rules(
  report: Report,
  messages: [Message],
  expiries: [Size],
  outcomes: [Outcome],
) {
  require is_matched(messages, expiries, outcomes),
    lists_pairs(report.pairs, messages, outcomes, messages.size)
  require lists_problems(report.problems, messages, outcomes, messages.size)

  claim report.flags_orphans(messages)
  claim report.flags_reused_ids(messages)
  claim report.flags_real_messages(messages)

  same_requests_await(report, messages, expiries, outcomes)
}

// Whether, before position `end`, the message at `request` reused an ID or had its own reused.
spec fn is_in_reuse(outcomes: [Outcome], request: Int, end: Int) -> Bool {
  any at in 0..min(end, outcomes.size) {
    outcomes[at] is :reuses(oldest) and (at == request or oldest == request)
  }
}

spec fn marks_reuses(marks: [Bool], outcomes: [Outcome], end: Int) -> Bool {
  marks.size == outcomes.size and every at, mark in marks { mark == is_in_reuse(outcomes, at, end) }
}

proof fn marks_keep_rule(
  report: Report,
  messages: [Message],
  expiries: [Size],
  outcomes: [Outcome],
) {
  require is_matched(messages, expiries, outcomes),
    lists_pairs(report.pairs, messages, outcomes, messages.size)

  claim report.marks_ambiguous_pairs(messages)

  same_requests_await(report, messages, expiries, outcomes)
}

proof fn nothing_goes_missing(
  report: Report,
  messages: [Message],
  expiries: [Size],
  outcomes: [Outcome],
) {
  require is_matched(messages, expiries, outcomes),
    lists_pairs(report.pairs, messages, outcomes, messages.size)
  require lists_problems(report.problems, messages, outcomes, messages.size)
  require report.lists_unanswered(messages)

  claim report.accounts_for(messages)
}
