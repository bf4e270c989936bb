// How long a request may wait, and where in a trace its time runs out.
import ./traces { Message }

part proofs/timeouts

pub type TimeoutMs = Int where 1 <= it <= 86_400_000

// Whether `later` was captured more than the timeout after `message`.
pub spec fn is_too_late(message: Message, later: Message, timeout_ms: TimeoutMs?) -> Bool {
  timeout_ms is some(ms) and later.timestamp.micros() - message.timestamp.micros() > ms * 1_000
}

// Whether `expiry` is the first position after `start` that's too late for the message there, or
// else the end of the trace.
pub spec fn is_expiry(
  messages: [Message],
  timeout_ms: TimeoutMs?,
  start: Int,
  expiry: Int,
) -> Bool {
  0 <= start < expiry <= messages.size
    and (expiry == messages.size or is_too_late(messages[start], messages[expiry], timeout_ms))
    and every at in start + 1..expiry { not is_too_late(messages[start], messages[at], timeout_ms) }
}

// Returns each message's expiry, which is the position at which it times out if it's an open
// request then. That's `messages.size` if its time never runs out.
pub fn expiries(messages: [Message], timeout_ms: TimeoutMs?) -> List<Size> {
  claim result.size == messages.size
  claim every at in 0..messages.size { is_expiry(messages, timeout_ms, at, result[at]) }

  var found = List<Size>.filled(messages.size, messages.size)
  timeout = Duration.from_ms(timeout_ms else return found)

  // The clock may go back, so timers don't run out in the order in which they were started.
  var timers = Heap<Timer>()
  for at, message in messages {
    invariant is_heap(timers.items(), started_earlier)

    while timers.peek() is some(timer) and message.timestamp - timer.started > timeout {
      invariant is_heap(timers.items(), started_earlier)
      invariant are_running(timers.items(), messages, timeout_ms, at)
      invariant are_found_or_timed(found, timers.items(), messages, timeout_ms, at)

      found[timer.position] = at
      timers.pop(started_earlier)
    }

    // The earliest timer hasn't run out, so none of the others has.
    proof heap_root_is_minimum(timers.items(), started_earlier)
    timers.push(Timer { started: message.timestamp, position: at }, started_earlier)
  }

  found
}

type Timer { started: Moment, position: Size }

fn started_earlier(first: Timer, second: Timer) -> Bool { first.started < second.started }
