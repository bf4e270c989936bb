// Traces for the other tests.
import ./timeouts { TimeoutMs }
import ./traces { Direction, Message }
import ./windows { Window }

// There are only three IDs, so that generated messages often share one.
pub type SampleId = a | b | c
pub data Step { direction: Direction, id: SampleId, micros: u16 }

// Generated steps are up to 65 ms apart, so these time out none of them, some, and most.
pub fn each_timeout() -> TimeoutMs? { each(none, 30, 1) }

// The first message is on line 2, as it would be below a header.
pub fn messages_of(steps: [Step]) -> List<Message> {
  List.filled_by(steps.size, at => Message {
    line: at + 2,
    timestamp: Moment.epoch() + 1us * Int(steps[at].micros),
    direction: steps[at].direction,
    transaction_id: steps[at].id.name,
  })
}

// Reads a script such as ">a >b@250us <b@3ms", where > is a request and < is a response. Each has
// its ID, and is at `start` unless an @ says how long after that.
pub fn scripted(script: Str, start: Moment = Moment.epoch()) -> List<Message> {
  var messages = List<Message>()
  for word in script.words() {
    (id, time) = word[1..].cut('@')
    messages.push(Message {
      line: messages.size + 2,
      timestamp: start + duration_of(time else "0us"),
      direction: if word.starts_with(">") { :request } else { :response },
      transaction_id: id,
    })
  }

  messages
}

fn duration_of(time: Str) -> Duration {
  if time.strip_suffix("ms")?.to_int() is some(ms) { return 1ms * ms }
  1us * (time.strip_suffix("us")?.to_int() else panic("a time is a number of ms or us"))
}

// A window whose ends are in microseconds after the epoch.
pub fn between(since: u16?, until: u16?) -> Window {
  Window {
    since: since.map(micros => Moment.epoch() + 1us * Int(micros)),
    until: until.map(micros => Moment.epoch() + 1us * Int(micros)),
  }
}
