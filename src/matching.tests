import ./samples { Step, messages_of, scripted }
import ./timeouts { TimeoutMs }

fn outcomes_of(script: Str, timeout_ms: TimeoutMs? = none) -> List<Outcome> {
  messages = scripted(script)
  match_messages(messages, timeouts.expiries(messages, timeout_ms))
}

expect outcomes_of("").is_empty()

test "responses may come back in any order" {
  expect outcomes_of(">a >b >c <b <c <a")
    == [:opens, :opens, :opens, :answers(1), :answers(2), :answers(0)]
}

test "an ID may be recycled once its transaction has closed" {
  expect outcomes_of(">a <a >a <a") == [:opens, :answers(0), :opens, :answers(2)]
}

test "a response is an orphan if it's early, repeated or has another ID" {
  expect outcomes_of("<a >a") == [:orphan, :opens]
  expect outcomes_of(">a <a <a") == [:opens, :answers(0), :orphan]
  expect outcomes_of(">a <b") == [:opens, :orphan]
}

test "requests that share an ID are flagged, and answered oldest first" {
  expect outcomes_of(">a >a <a >a <a <a <a >a")
    == [:opens, :reuses(0), :answers(0), :reuses(1), :answers(1), :answers(3), :orphan, :opens]
}

test "timestamps don't decide what came first" {
  expect outcomes_of(">a@9us <a@1us") == [:opens, :answers(0)]
  expect outcomes_of("<a@9us >a@1us") == [:orphan, :opens]
}

test "a request that has timed out isn't answered, and makes no later one a reuse" {
  expect outcomes_of(">a@0us >a@1001us <a@1002us <a@1003us", 1)
    == [:opens, :opens, :answers(1), :orphan]
}

test "a request may time out behind an older one that's still open" {
  expect outcomes_of(">a@5000us >a@0us >a@1500us <a@1500us <a@1500us <a@0us", 1)
    == [:opens, :reuses(0), :reuses(0), :answers(0), :answers(2), :orphan]
}

test "an orphan is late only if the previous message with its ID is a request" {
  expect outcomes_of(">a@0us >a@1us >b@2000us <a@2000us <a@2000us", 1)
    == [:opens, :reuses(0), :opens, :late(1), :orphan]
}

test "each message is judged by a search of all that came before it" (steps: List<Step>) {
  messages = messages_of(steps)
  expiries = timeouts.expiries(messages, each(none, 20))
  outcomes = match_messages(messages, expiries)
  expect outcomes.size == steps.size

  var is_open = List.filled(steps.size, false)
  for at, step in steps {
    var oldest: Size? = none
    for earlier in reverse 0..at {
      if expiries[earlier] == at { is_open[earlier] = false }
      if is_open[earlier] and steps[earlier].id == step.id { oldest = earlier }
    }

    is_open[at] = step.direction is :request
    match (step.direction, oldest) {
      (:request, none) => expect outcomes[at] == :opens
      (:request, some(request)) => expect outcomes[at] == :reuses(request)
      (:response, none) => {
        previous = steps[..at].find_last_where(it => it.id == step.id)
        if previous is some(request) and steps[request].direction is :request {
          expect outcomes[at] == :late(request)
        } else {
          expect outcomes[at] == :orphan
        }
      }
      (:response, some(request)) => {
        expect outcomes[at] == :answers(request)
        is_open[request] = false
      }
    }
  }
}
