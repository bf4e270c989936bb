// Pairs each response with the request that it answers.
import ./traces { Message }

// What a message turned out to be. `reuses` and `answers` hold a position in the trace, which is
// that of the oldest open request with the message's ID.
pub type Outcome = opens | reuses(Size) | answers(Size) | orphan

// Returns the outcome of each message. A request that reuses an ID is open like any other, and
// waits its turn behind the earlier ones.
pub fn match_messages(messages: [Message]) -> List<Outcome> {
  var outcomes = List<Outcome>(), open = Map<Text, Deque<Size>>()
  for at, message in messages {
    edit waiting = open.get_or_insert(message.transaction_id, Deque())
    match message.direction {
      :request => {
        outcomes.push(if waiting.first() is some(oldest) { :reuses(oldest) } else { :opens })
        waiting.push_back(at)
      }
      :response => {
        outcomes.push(if waiting.pop_front() is some(oldest) { :answers(oldest) } else { :orphan })
      }
    }
  }

  outcomes
}
