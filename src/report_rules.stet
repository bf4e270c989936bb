// What `report_on` is proved to return. These rules read only the trace and the report, as a user
// would, and share no code with the matcher or the report's layout.
part of reports

spec fn Place.is_of(self, message: Message) -> Bool {
  @line == message.line and @timestamp == message.timestamp
}

// Whether `request` came before `message`, has its ID, and hadn't been answered when it arrived.
spec fn Report.awaits(self, request: Message, message: Message) -> Bool {
  request.direction is :request
    and request.transaction_id == message.transaction_id
    and request.line < message.line
    and every pair in @pairs {
      not (pair.request.line == request.line and pair.response.line < message.line)
    }
}

// Whether `request` is the oldest one that's open with the ID of `message`.
spec fn Report.awaits_first(self, messages: [Message], request: Message, message: Message) -> Bool {
  @awaits(request, message) and every other in messages {
    if @awaits(other, message) { request.line <= other.line }
  }
}

// No request or response is in two pairs, and the pairs are in the order of their responses.
spec fn Report.matches_each_once(self) -> Bool {
  every later in 0..@pairs.size {
    every earlier in 0..later {
      @pairs[earlier].request.line != @pairs[later].request.line
        and @pairs[earlier].response.line < @pairs[later].response.line
    }
  }
}

// Each pair shows one of the trace's requests, and a later response with the same ID.
spec fn Report.pairs_real_messages(self, messages: [Message]) -> Bool {
  every pair in @pairs {
    any request in messages {
      any response in messages {
        pair.shows(request, response)
          and request.direction is :request
          and response.direction is :response
          and request.transaction_id == response.transaction_id
          and request.line < response.line
      }
    }
  }
}

spec fn Pair.shows(self, request: Message, response: Message) -> Bool {
  elapsed = response.timestamp.micros() - request.timestamp.micros()
  @request.is_of(request)
    and @response.is_of(response)
    and @transaction_id == request.transaction_id
    and if @latency_us is some(micros) { micros >= 0 and micros == elapsed } else { elapsed < 0 }
}

// A response is paired with a request exactly when that's the oldest open one with its ID.
spec fn Report.answers_oldest_request(self, messages: [Message]) -> Bool {
  every request in messages {
    every response in messages {
      @has_pair(request, response)
        == (response.direction is :response and @awaits_first(messages, request, response))
    }
  }
}

spec fn Report.has_pair(self, request: Message, response: Message) -> Bool {
  any pair in @pairs {
    pair.request.line == request.line and pair.response.line == response.line
  }
}
