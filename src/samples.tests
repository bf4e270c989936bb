// Traces for the other tests.
import ./traces { Direction, Message }
import ./windows { Window }

// There are only three IDs, so that generated messages often share one.
pub type SampleId = a | b | c
pub data Step { direction: Direction, id: SampleId, micros: u16 }

// The first message is on line 2, as it would be below a header.
pub fn messages_of(steps: [Step]) -> List<Message> {
  List.filled_by(steps.size, at => Message {
    line: at + 2,
    timestamp: Moment.epoch() + 1us * Int(steps[at].micros),
    direction: steps[at].direction,
    transaction_id: steps[at].id.name,
  })
}

// Reads a script such as ">a >b <b@250", where > is a request and < is a response. A message is at
// the microsecond that follows its @, or else at 0.
pub fn scripted(script: Str) -> List<Message> {
  messages_of(script.words().map(word => {
    (id, micros) = word[1..].cut('@')
    Step {
      direction: if word.starts_with(">") { :request } else { :response },
      id: SampleId.from_name(id) else panic("an ID is a, b or c"),
      micros: u16((micros else "0").to_int() else panic("a number follows the @")),
    }
  }))
}

// A window whose ends are in microseconds, as a script's times are.
pub fn between(since: u16?, until: u16?) -> Window {
  Window {
    since: since.map(micros => Moment.epoch() + 1us * Int(micros)),
    until: until.map(micros => Moment.epoch() + 1us * Int(micros)),
  }
}
