// Why a narrowed report keeps its rules. It's narrowed by its entries' timestamps, and each of
// those is that of the one message on the entry's line.
part of reports

spec fn Place.is_in(self, messages: [Message]) -> Bool {
  any message in messages { @is_of(message) } and every message in messages {
    if message.line == @line { message.timestamp == @timestamp }
  }
}

spec fn Report.has_places_in(self, messages: [Message]) -> Bool {
  every pair in @pairs {
    pair.request.is_in(messages) and pair.response.is_in(messages)
  }
    and every problem in @problems { problem.message.is_in(messages) }
    and every left in @unanswered { left.request.is_in(messages) }
}

proof fn places_are_real(whole: Report, messages: [Message]) {
  require every i in 1..messages.size { messages[i - 1].line < messages[i].line }
  require whole.pairs_real_messages(messages),
    whole.flags_real_messages(messages),
    whole.lists_unanswered(messages)

  claim whole.has_places_in(messages)

  prove every j in 0..messages.size {
    every i in 0..j { messages[i].line < messages[j].line }
  }
}

proof fn window_keeps_rules(report: Report, whole: Report, messages: [Message]) {
  require report.is_part_of(whole), whole.has_places_in(messages), whole.accounts_for(messages)

  claim report.accounts_for_window(messages)
  claim report.keeps_to_window(messages)
  claim report.flags_window_as(whole, messages)
  claim if every message in messages { is_within(message.timestamp, report.window) } {
    report.pairs == whole.pairs
      and report.problems == whole.problems
      and report.unanswered == whole.unanswered
  }
}
