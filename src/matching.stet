// Pairs each response with the request that it answers.
import ./traces { Message }

// What a message turned out to be. `reuses` and `answers` hold a position in the trace, which is
// that of the oldest open request with the message's ID. A `late` response is an orphan too, and
// holds the position of the request that it came too late for.
pub type Outcome = opens | reuses(Size) | answers(Size) | orphan | late(Size)

// Whether the message at `request` is a request that came before position `at`, and that nothing
// before that position has answered.
pub spec fn is_unanswered(messages: [Message], outcomes: [Outcome], request: Int, at: Int) -> Bool {
  0 <= request < at <= messages.size
    and at <= outcomes.size
    and messages[request].direction is :request
    and every i in 0..at {
      not (outcomes[i] is :answers(answered) and answered == request)
    }
}

// Whether `request` is open when the message at `at` is matched, and has that message's ID.
pub spec fn awaits(
  messages: [Message],
  expiries: [Size],
  outcomes: [Outcome],
  request: Int,
  at: Int,
) -> Bool {
  is_unanswered(messages, outcomes, request, at)
    and at < messages.size == expiries.size
    and at < expiries[request]
    and messages[request].transaction_id == messages[at].transaction_id
}

// Whether the message at `request` is a request, and the last one before position `at` with `id`.
pub spec fn is_last_request(messages: [Message], id: Str, request: Int, at: Int) -> Bool {
  0 <= request < at <= messages.size
    and messages[request].direction is :request
    and messages[request].transaction_id == id
    and every i in request + 1..at { messages[i].transaction_id != id }
}

// Whether the message at `at` has the outcome that the rules give it.
pub spec fn is_right(messages: [Message], expiries: [Size], outcomes: [Outcome], at: Int) -> Bool {
  0 <= at < messages.size
    and at < outcomes.size
    and (outcomes[at] is :opens | :reuses(_)) == (messages[at].direction is :request)
    and match outcomes[at] {
      :opens | :orphan | :late(_) => every request in 0..at {
        not awaits(messages, expiries, outcomes, request, at)
      }
      :reuses(oldest) | :answers(oldest) => awaits(messages, expiries, outcomes, oldest, at)
        and every request in 0..oldest { not awaits(messages, expiries, outcomes, request, at) }
    }
    and match outcomes[at] {
      :late(request) => is_last_request(messages, messages[at].transaction_id, request, at)
      :orphan => every request in 0..at {
        not is_last_request(messages, messages[at].transaction_id, request, at)
      }
      :opens | :reuses(_) | :answers(_) => true
    }
}

// Returns the outcome of each message. A request that reuses an ID is open like any other, and
// waits its turn behind the earlier ones. It's closed from the position that `expiries` gives it.
pub fn match_messages(messages: [Message], expiries: [Size]) -> List<Outcome> {
  require expiries.size == messages.size

  claim result.size == messages.size
  claim every at in 0..messages.size { is_right(messages, expiries, result, at) }

  // No request is answered twice.
  claim every first in 0..result.size {
    every second in 0..first {
      not (result[first] is :answers(_) and result[first] == result[second])
    }
  }

  // No response is given to a later message, to an expired one, to another response or to another
  // transaction.
  claim every at, outcome in result {
    if outcome is :answers(request) {
      request < at < expiries[request]
        and messages[request].direction is :request
        and messages[request].transaction_id == messages[at].transaction_id
    }
  }

  var outcomes = List<Outcome>(), queues = Map<Text, Queue>()
  for at, message in messages {
    invariant outcomes.size == at
    invariant every i in 0..at { is_right(messages, expiries, outcomes, i) }
    invariant every id: Text {
      every request: Int {
        if is_unanswered(messages, outcomes, request, at)
            and messages[request].transaction_id == id {
          (queues.get(id) is some(queue) and queue.holds(request)) or expiries[request] <= at
        } else {
          not (queues.get(id) is some(queue) and queue.holds(request))
        }
      }
    }

    invariant every id: Text {
      every request: Int {
        (queues.get(id) is some(queue) and queue.last_request is some(last) and last == request)
          == is_last_request(messages, id, request, at)
      }
    }

    edit queue = queues.get_or_insert(message.transaction_id, Queue {})
    queue.drop_expired(expiries, at)
    match message.direction {
      :request => {
        outcomes.push(if queue.oldest() is some(request) { :reuses(request) } else { :opens })
        queue.add(at)
        queue.last_request = at
      }
      :response => {
        outcomes.push(match (queue.take_oldest(), queue.last_request) {
          (some(request), _) => :answers(request)
          (none, some(request)) => :late(request)
          (none, none) => :orphan
        })

        queue.last_request = none
      }
    }
  }

  outcomes
}

// The positions of the requests with one ID. The first `closed` are answered or timed out. The
// rest are open, or have timed out behind an older one and are dropped when they reach the front.
// `last_request` is the ID's latest message, if that's a request.
type Queue { requests: List<Size> = [], closed: Size = 0, last_request: Size? = none }
  claim @closed <= @requests.size
  claim every i in @closed..@requests.size {
    every j in @closed..i { @requests[j] < @requests[i] }
  }

spec fn Queue.holds(self, request: Int) -> Bool {
  any i in @closed..@requests.size { @requests[i] == request }
}

fn Queue.oldest(self) -> Size? {
  claim if result is some(request) { @holds(request) }
  claim every request: Int {
    if @holds(request) { result is some(oldest) and oldest <= request }
  }

  @requests.get(@closed)
}

fn Queue.add(edit self, request: Size) {
  proved require every earlier: Int {
    if @holds(earlier) { earlier < request }
  }

  claim every at: Int { @holds(at) == ((old self).holds(at) or at == request) }

  prove every i in @closed..@requests.size { @holds(@requests[i]) }
  @requests.push(request)
}

fn Queue.take_oldest(edit self) -> Size? {
  claim result == (old self).oldest()
  claim every at: Int {
    @holds(at) == ((old self).holds(at) and not (result is some(taken) and at == taken))
  }

  oldest = try @oldest()
  @closed += 1
  oldest
}

// Drops requests from the front until the oldest is one that's still open at position `at`.
fn Queue.drop_expired(edit self, expiries: [Size], at: Size) {
  claim if @oldest() is some(request) { request < expiries.size and at < expiries[request] }
  claim every request: Int {
    if @holds(request) {
      (old self).holds(request)
    } else {
      not (old self).holds(request) or (0 <= request < expiries.size and expiries[request] <= at)
    }
  }

  while @oldest() is some(request) and expiries[request] <= at { @closed += 1 }
}
