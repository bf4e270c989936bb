// The span of time that an answer is narrowed to.

// An end that's none is open, so `Window {}` takes in any trace.
pub data Window { since: Moment? = none, until: Moment? = none }

pub fn Window.has(self, timestamp: Moment) -> Bool {
  if @since is some(since) and timestamp < since { return false }
  if @until is some(until) and timestamp >= until { return false }
  true
}

// Whether the time from `start` to `end` begins before the window, and lasts until it's over.
pub fn Window.is_spanned_by(self, start: Moment, end: Moment) -> Bool {
  @since is some(since) and @until is some(until) and start < since and end >= until
}

// Whether the window opens after `start`, and no more than `wait` after it.
pub fn Window.opens_within(self, wait: Duration, start: Moment) -> Bool {
  @since is some(since) and start < since and since - start <= wait
}
