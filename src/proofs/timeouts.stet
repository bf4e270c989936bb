// What holds while `expiries` works through a trace.
part of timeouts

// Whether each timer is that of a message before position `end`, and hasn't run out before there.
spec fn are_running(
  timers: [Timer],
  messages: [Message],
  timeout_ms: TimeoutMs?,
  end: Int,
) -> Bool {
  every timer in timers {
    timer.position < end <= messages.size
      and timer.started == messages[timer.position].timestamp
      and every at in timer.position + 1..end {
        not is_too_late(messages[timer.position], messages[at], timeout_ms)
      }
  }
}

// Whether each expiry has been found, apart from those of messages that have a timer or haven't
// been reached.
spec fn are_found_or_timed(
  found: [Size],
  timers: [Timer],
  messages: [Message],
  timeout_ms: TimeoutMs?,
  end: Int,
) -> Bool {
  found.size == messages.size and every start, expiry in found {
    if expiry == messages.size {
      start >= end or any timer in timers { timer.position == start }
    } else {
      is_expiry(messages, timeout_ms, start, expiry)
    }
  }
}
