// What `report_within` is proved to return. These rules share no code with narrowing.stet or
// windows.stet.
part of reports

spec fn is_within(timestamp: Moment, window: Window) -> Bool {
  (if window.since is some(since) { since.micros() <= timestamp.micros() })
    and if window.until is some(until) { timestamp.micros() < until.micros() }
}

spec fn Pair.waited_through(self, window: Window) -> Bool {
  window.since is some(since)
    and window.until is some(until)
    and @request.timestamp.micros() < since.micros()
    and until.micros() <= @response.timestamp.micros()
}

// Whether a problem of this kind, whose message is at `timestamp`, is a request from before the
// window whose time hadn't run out before it.
spec fn Report.carries_over(self, kind: ProblemKind, timestamp: Moment) -> Bool {
  kind is :timed_out
    and @window.since is some(since)
    and @timeout_ms is some(ms)
    and timestamp.micros() < since.micros() <= timestamp.micros() + ms * 1_000
}

// The lists have just those of `whole`'s entries that are in the window, unchanged and in order.
spec fn Report.is_part_of(self, whole: Report) -> Bool {
  @pairs == whole.pairs.filter(
    it => is_within(it.request.timestamp, @window)
      or is_within(it.response.timestamp, @window)
      or it.waited_through(@window)
  )
    and @problems == whole.problems.filter(
      it => is_within(it.message.timestamp, @window) or @carries_over(it.kind, it.message.timestamp)
    )
    and @unanswered == whole.unanswered.filter(it => is_within(it.request.timestamp, @window))
}

// No message in the window goes missing, or is shown as two things that it can't both be.
spec fn Report.accounts_for_window(self, messages: [Message]) -> Bool {
  every message in messages {
    if is_within(message.timestamp, @window) { @accounts_for([message]) }
  }
}

// Each entry is about one of the trace's messages that's in the window, or a call that waited
// through it, or a timed-out request that carries over into it.
spec fn Report.keeps_to_window(self, messages: [Message]) -> Bool {
  every pair in @pairs {
    @holds(messages, pair.request)
      or @holds(messages, pair.response)
      or pair.waited_through(@window)
  }
    and every problem in @problems {
      @holds(messages, problem.message) or @carries_over(problem.kind, problem.message.timestamp)
    }
    and every left in @unanswered { @holds(messages, left.request) }
}

spec fn Report.holds(self, messages: [Message], place: Place) -> Bool {
  any message in messages {
    place.is_of(message) and is_within(message.timestamp, @window)
  }
}

// A message is flagged exactly when `whole` flags it in the same way, and it's in the window or
// carries over into it.
spec fn Report.flags_window_as(self, whole: Report, messages: [Message]) -> Bool {
  every message in messages {
    every kind: ProblemKind {
      @flags(message, kind)
        == (whole.flags(message, kind)
          and (is_within(message.timestamp, @window) or @carries_over(kind, message.timestamp)))
    }
  }
}

// A call that was waiting for its response at any moment of the window is shown.
spec fn Report.shows_waiting_calls(self, whole: Report) -> Bool {
  every pair in whole.pairs {
    every moment: Moment {
      if is_within(moment, @window)
          and pair.request.timestamp.micros()
            <= moment.micros()
            <= pair.response.timestamp.micros() {
        @pairs.has(pair)
      }
    }
  }
}

// A request that timed out is shown if its time was running at any moment of the window.
spec fn Report.shows_failing_calls(self, whole: Report) -> Bool {
  every problem in whole.problems {
    every moment: Moment {
      if is_within(moment, @window)
          and problem.kind is :timed_out
          and whole.timeout_ms is some(ms)
          and 0 <= moment.micros() - problem.message.timestamp.micros() <= ms * 1_000 {
        @problems.has(problem)
      }
    }
  }
}
