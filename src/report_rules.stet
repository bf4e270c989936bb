// What `report_on` is proved to return. These rules read only the trace and the report, as a user
// would, and share no code with the matcher or the report's layout.
part of reports

spec fn Place.is_of(self, message: Message) -> Bool {
  @line == message.line and @timestamp == message.timestamp
}

// Whether `message` is on a later line than `request`, and more than the timeout after it.
spec fn Report.is_past_timeout(self, request: Message, message: Message) -> Bool {
  request.line < message.line
    and @timeout_ms is some(ms)
    and message.timestamp.micros() > request.timestamp.micros() + ms * 1_000
}

spec fn Report.is_answered_before(self, request: Message, message: Message) -> Bool {
  any pair in @pairs {
    pair.request.line == request.line and pair.response.line < message.line
  }
}

// Whether `request` came before `message`, has its ID, and is still open when that's matched. So it
// hasn't been answered, and no line since, including that one, is past its timeout.
spec fn Report.awaits(self, messages: [Message], request: Message, message: Message) -> Bool {
  request.direction is :request
    and request.transaction_id == message.transaction_id
    and request.line < message.line
    and not @is_answered_before(request, message)
    and every other in messages {
      not (other.line <= message.line and @is_past_timeout(request, other))
    }
}

// Whether `request` is the oldest one that's open with the ID of `message`.
spec fn Report.awaits_first(self, messages: [Message], request: Message, message: Message) -> Bool {
  @awaits(messages, request, message) and every other in messages {
    if @awaits(messages, other, message) { request.line <= other.line }
  }
}

// No request or response is in two pairs, and the pairs are in the order of their responses.
spec fn Report.matches_each_once(self) -> Bool {
  every later in 0..@pairs.size {
    every earlier in 0..later {
      @pairs[earlier].request.line != @pairs[later].request.line
        and @pairs[earlier].response.line < @pairs[later].response.line
    }
  }
}

// Each pair shows one of the trace's requests, and a later response with the same ID.
spec fn Report.pairs_real_messages(self, messages: [Message]) -> Bool {
  every pair in @pairs {
    any request in messages {
      any response in messages {
        pair.shows(request, response)
          and request.direction is :request
          and response.direction is :response
          and request.transaction_id == response.transaction_id
          and request.line < response.line
      }
    }
  }
}

spec fn Pair.shows(self, request: Message, response: Message) -> Bool {
  elapsed = response.timestamp.micros() - request.timestamp.micros()
  @request.is_of(request)
    and @response.is_of(response)
    and @transaction_id == request.transaction_id
    and if @latency_us is some(micros) { micros >= 0 and micros == elapsed } else { elapsed < 0 }
}

// A response is paired with a request exactly when that's the oldest open one with its ID.
spec fn Report.answers_oldest_request(self, messages: [Message]) -> Bool {
  every request in messages {
    every response in messages {
      @has_pair(request, response)
        == (response.direction is :response and @awaits_first(messages, request, response))
    }
  }
}

spec fn Report.has_pair(self, request: Message, response: Message) -> Bool {
  any pair in @pairs {
    pair.request.line == request.line and pair.response.line == response.line
  }
}

// A response is an orphan exactly when no request with its ID is open.
spec fn Report.flags_orphans(self, messages: [Message]) -> Bool {
  every message in messages {
    @flags(message, :orphan_response)
      == (message.direction is :response
        and not any request in messages { @awaits(messages, request, message) })
  }
}

// A request is flagged exactly when an earlier one with its ID is still open.
spec fn Report.flags_reused_ids(self, messages: [Message]) -> Bool {
  every message in messages {
    @flags(message, :reused_id)
      == (message.direction is :request
        and any request in messages { @awaits(messages, request, message) })
  }
}

// A request times out exactly when a later line is past its timeout, and it wasn't answered before
// that line.
spec fn Report.flags_timeouts(self, messages: [Message]) -> Bool {
  every request in messages {
    @flags(request, :timed_out)
      == (request.direction is :request and any later in messages {
        @is_past_timeout(request, later) and not @is_answered_before(request, later)
      })
  }
}

// A problem has a `late_for` exactly when it's an orphan and the previous message with its ID is a
// request. It shows that request, which has timed out.
spec fn Report.marks_late_responses(self, messages: [Message]) -> Bool {
  every problem in @problems {
    if problem.late_for is some(place) {
      any request in messages {
        place.is_of(request)
          and problem.is_late_for(messages, request)
          and @flags(request, :timed_out)
      }
    } else {
      not any request in messages { problem.is_late_for(messages, request) }
    }
  }
}

spec fn Problem.is_late_for(self, messages: [Message], request: Message) -> Bool {
  @kind is :orphan_response
    and request.direction is :request
    and request.transaction_id == @transaction_id
    and request.line < @message.line
    and every other in messages {
      not (other.transaction_id == @transaction_id and request.line < other.line < @message.line)
    }
}

spec fn Report.has_no_pair_over_timeout(self) -> Bool {
  every pair in @pairs {
    if pair.latency_us is some(micros) and @timeout_ms is some(ms) { micros <= ms * 1_000 }
  }
}

spec fn Report.flags(self, message: Message, kind: ProblemKind) -> Bool {
  any problem in @problems {
    problem.kind == kind and problem.message.line == message.line
  }
}

// Each problem shows one of the trace's messages. A reuse also shows the oldest request that was
// open with its ID.
spec fn Report.flags_real_messages(self, messages: [Message]) -> Bool {
  every problem in @problems {
    any message in messages {
      problem.shows(message)
        and if problem.open_request is some(place) {
          problem.kind is :reused_id and any request in messages {
            place.is_of(request) and @awaits_first(messages, request, message)
          }
        } else {
          problem.kind is :orphan_response | :timed_out
        }
    }
  }
}

// The problems are in the order of their lines. Only a reuse that timed out is listed twice.
spec fn Report.lists_problems_in_order(self) -> Bool {
  every later in 0..@problems.size {
    every earlier in 0..later { @problems[earlier].comes_before(@problems[later]) }
  }
}

spec fn Problem.comes_before(self, other: Problem) -> Bool {
  @message.line < other.message.line
    or (@message.line == other.message.line and @kind is :reused_id and other.kind is :timed_out)
}

spec fn Problem.shows(self, message: Message) -> Bool {
  @message.is_of(message) and @transaction_id == message.transaction_id
}

// `unanswered` has just the requests that are in no pair and didn't time out, once each and in
// order.
spec fn Report.lists_unanswered(self, messages: [Message]) -> Bool {
  left = messages.filter(
    it => it.direction is :request and not @is_answered(it) and not @flags(it, :timed_out)
  )
  @unanswered.size == left.size and every i, request in left {
    @unanswered[i].request.is_of(request)
      and @unanswered[i].transaction_id == request.transaction_id
  }
}

spec fn Report.is_answered(self, request: Message) -> Bool {
  any pair in @pairs { pair.request.line == request.line }
}

// A pair is ambiguous exactly when its request was ever open together with another of its ID.
spec fn Report.marks_ambiguous_pairs(self, messages: [Message]) -> Bool {
  every pair in @pairs {
    every request in messages {
      if pair.request.line == request.line {
        pair.ambiguous == any other in messages {
          other.direction is :request
            and (@awaits(messages, other, request) or @awaits(messages, request, other))
        }
      }
    }
  }
}

// No message goes missing, and none is shown as two things that it can't both be. A response is
// either paired or an orphan, and a request is exactly one of paired, timed out or unanswered.
spec fn Report.accounts_for(self, messages: [Message]) -> Bool {
  every message in messages {
    match message.direction {
      :request => is_exactly_one(
        @is_answered(message),
        @flags(message, :timed_out),
        any left in @unanswered { left.request.line == message.line },
      )
      :response => @flags(message, :orphan_response)
        != any pair in @pairs { pair.response.line == message.line }
    }
  }
}

spec fn is_exactly_one(first: Bool, second: Bool, third: Bool) -> Bool {
  if first { not second and not third } else { second != third }
}
