// Why a report keeps its rules. The matcher's claims go by position, and the report's go by line.
part of reports

spec fn is_matched(messages: [Message], outcomes: [Outcome]) -> Bool {
  outcomes.size == messages.size
    and every at in 0..messages.size { matching.is_right(messages, outcomes, at) }
    and every j in 0..messages.size {
      every i in 0..j { messages[i].line < messages[j].line }
    }
}

spec fn is_pair_at(pair: Pair, messages: [Message], outcomes: [Outcome], at: Int) -> Bool {
  0 <= at < min(messages.size, outcomes.size)
    and outcomes[at] is :answers(request)
    and request < at
    and pair.shows(messages[request], messages[at])
}

// Whether `pairs` has one pair for each answer before position `end`, in order.
spec fn lists_pairs(pairs: [Pair], messages: [Message], outcomes: [Outcome], end: Int) -> Bool {
  end <= outcomes.size
    and every pair in pairs {
      any at in 0..end { is_pair_at(pair, messages, outcomes, at) }
    }
    and every at in 0..end {
      if outcomes[at] is :answers(_) {
        any pair in pairs { is_pair_at(pair, messages, outcomes, at) }
      }
    }
    and every j in 0..pairs.size {
      every i in 0..j { pairs[i].response.line < pairs[j].response.line }
    }
}

proof fn same_requests_await(
  report: Report,
  messages: [Message],
  outcomes: [Outcome],
  request: Int,
  at: Int,
) {
  require is_matched(messages, outcomes),
    lists_pairs(report.pairs, messages, outcomes, messages.size)
  require 0 <= request < messages.size, 0 <= at < messages.size

  claim report.awaits(messages[request], messages[at])
    == matching.awaits(messages, outcomes, request, at)
}

proof fn pairs_keep_rules(report: Report, messages: [Message], outcomes: [Outcome]) {
  require is_matched(messages, outcomes),
    lists_pairs(report.pairs, messages, outcomes, messages.size)

  claim report.matches_each_once()
  claim report.pairs_real_messages(messages)
  claim report.answers_oldest_request(messages)

  prove every request in 0..messages.size {
    every at in 0..messages.size {
      report.awaits(messages[request], messages[at])
        == matching.awaits(messages, outcomes, request, at)
    }
  } by {
    same_requests_await(report, messages, outcomes, request, at)
  }
}
