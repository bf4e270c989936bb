// The stretch of time that an answer is narrowed to.

// An end that's none is open, so `Window {}` takes in any trace.
pub data Window { since: Moment? = none, until: Moment? = none }

pub fn Window.has(self, timestamp: Moment) -> Bool {
  if @since is some(since) and timestamp < since { return false }
  if @until is some(until) and timestamp >= until { return false }
  true
}
