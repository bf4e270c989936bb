// Narrows a report to a window.
part of reports

// Returns the entries of the whole trace's report that belong in the window. Matching just its
// messages would make an orphan of each response whose request came before the window.
pub fn report_within(messages: [Message], timeout_ms: TimeoutMs?, window: Window) -> Report {
  claim result.timeout_ms == timeout_ms and result.window == window
  claim result.is_part_of(report_on(messages, timeout_ms))
  claim result.accounts_for_window(messages)
  claim result.keeps_to_window(messages)

  // However closely a team looks at a stall, they see the calls that were stuck in it.
  claim result.shows_waiting_calls(report_on(messages, timeout_ms))
  claim result.shows_failing_calls(report_on(messages, timeout_ms))

  // A window makes up no problem, and hides none that belongs in it.
  claim result.flags_window_as(report_on(messages, timeout_ms), messages)

  claim if every message in messages { is_within(message.timestamp, window) } {
    result == Report { ..report_on(messages, timeout_ms), window }
  }

  var report = report_on(messages, timeout_ms)
  spec whole = report
  report.window = window
  report.pairs.retain(it => it.belongs_in(window))
  report.problems.retain(it => it.belongs_in(window, timeout_ms))
  report.unanswered.retain(it => window.has(it.request.timestamp))

  proof places_are_real(whole, messages)
  proof window_keeps_rules(report, whole, messages)
  report
}

fn Pair.belongs_in(self, window: Window) -> Bool {
  (sent, answered) = (@request.timestamp, @response.timestamp)
  window.has(sent) or window.has(answered) or window.is_spanned_by(sent, answered)
}

fn Problem.belongs_in(self, window: Window, timeout_ms: TimeoutMs?) -> Bool {
  if window.has(@message.timestamp) { return true }
  @kind is :timed_out
    and timeout_ms is some(ms)
    and window.opens_within(Duration.from_ms(ms), @message.timestamp)
}
