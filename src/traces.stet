// What a trace is, and how one is read from an uploaded CSV file.
import csv
import error
import time

pub type Direction = request | response

// An ID is only text, so "7" and "07" are different IDs.
pub type TransactionId = Text where 1 <= it.size <= 128

// `line` is the line of the uploaded file on which the message starts.
pub data Message {
  line: Size,
  timestamp: Moment,
  direction: Direction,
  transaction_id: TransactionId,
}

// An empty column takes one byte of a file, but dozens in memory.
const max_columns = 1_000

// Returns the file's messages, in its order. One bad line fails the whole file with 400, since a
// skipped request would make its response look like an orphan.
pub fn parse(file: [u8]) -> List<Message> {
  text =
    file.utf8() else fail bad_trace("line {first_line_not_utf8(file)}: the trace isn't UTF-8 text")

  read_messages(text) catch csv.ParseError(e) {
    fail bad_trace("line {e.line}: {e.kind.message()}")
  }
}

fn first_line_not_utf8(file: [u8]) -> Int {
  for index, line in file.split('\n') {
    if line.utf8() is none { return index + 1 }
  }

  panic("a file is UTF-8 if each of its lines is")
}

fn read_messages(text: Str) -> List<Message> {
  strict = csv.repair(text, ',', csv.Leniency { trim_around_quotes: true })

  // `csv.named_reader` would refuse a name that's repeated among the columns that aren't used.
  var reader = csv.reader(strict, ',')
  reader.max_cells = max_columns
  if not reader.next() { fail missing_column() }
  columns = Columns.find(reader.row.map(name => name.trim().lower_ascii()), reader.line)

  var messages = List<Message>()
  while reader.next() { messages.push(columns.read_message(reader.row, reader.line)) }

  messages
}

// How many cells a row has, and where each of a message's fields is among them.
type Columns { count: Size, timestamp: Size, direction: Size, transaction_id: Size }

fn Columns.find(names: [Text], line: Size) -> Columns {
  Columns {
    count: names.size,
    timestamp: position_of("timestamp", names, line),
    direction: position_of("direction", names, line),
    transaction_id: position_of("transaction_id", names, line),
  }
}

fn position_of(name: Str, names: [Text], line: Size) -> Size {
  if names.count(it => it == name) > 1 { fail csv.ParseError { line, kind: :duplicate_column } }
  names.find(name) else fail missing_column()
}

fn missing_column() -> error.Error {
  bad_trace("the first line has to name the columns timestamp, direction and transaction_id")
}

fn Columns.read_message(self, row: [Text], line: Size) -> Message {
  if row.size != @count { fail csv.ParseError { line, kind: :wrong_cell_count } }

  timestamp = time.parse(row[@timestamp].trim())
    else fail bad_trace("line {line}: the timestamp has to be like 2027-01-07T08:00:00.250Z")

  direction = Direction.from_name(row[@direction].trim().lower_ascii())
    else fail bad_trace("line {line}: the direction has to be request or response")

  transaction_id = TransactionId.of(row[@transaction_id].trim())
    else fail bad_trace("line {line}: the transaction ID has to have 1 to 128 bytes")

  Message { line, timestamp, direction, transaction_id }
}

fn bad_trace(take reason: error.Sentence) -> error.Error {
  error.bad_request(reason, code: "bad_trace")
}
