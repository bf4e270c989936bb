const header = "timestamp,direction,transaction_id\n"
const good_line = "1970-01-01T00:00:01Z,request,7\n"

// Returns what the client is told about a file that's refused.
fn refusal(file: [u8]) -> Text {
  _ = parse(file) catch e {
    expect e.status == 400
    return e.public_message()
  }

  "accepted"
}

fn at(micros: Int) -> Moment { Moment.epoch() + 1us * micros }

test "messages keep the file's order, even if their timestamps don't" {
  expect parse("{header}{good_line}1970-01-01T00:00:00.000250Z,response,07") == [
    Message { line: 2, timestamp: at(1_000_000), direction: :request, transaction_id: "7" },
    Message { line: 3, timestamp: at(250), direction: :response, transaction_id: "07" },
  ]
}

test "a spreadsheet's export is read, with each message's own line" {
  file = "\u{feff}Transaction_ID, note, Direction ,TIMESTAMP\r\n"
    + " aB ,\"two\r\nlines\", REQUEST , 1970-01-01T01:00:00+01:00\r\n\r\n"
    + "\"a,b\",,Response,1970-01-01 00:00:00.000001999Z\r\n"

  expect parse(file) == [
    Message { line: 2, timestamp: at(0), direction: :request, transaction_id: "aB" },
    Message { line: 5, timestamp: at(1), direction: :response, transaction_id: "a,b" },
  ]
}

expect parse(header).is_empty()

test "a file without the three columns is refused" {
  expect refusal(each("", good_line, "timestamp,direction\n"))
    == "the first line has to name the columns timestamp, direction and transaction_id"
  expect refusal("timestamp,direction,transaction_id,Direction\n").starts_with("line 1: ")
  expect refusal([0xff, 0xfe]) == "line 1: the trace isn't UTF-8 text"
}

test "a file that has one of the three columns twice is refused" {
  again = each("timestamp", " Direction", "transaction_id")
  expect refusal("{header.trim()},{again}\n") == "line 1: two columns have the same name"
}

test "one bad line refuses the file, and is named" {
  (line, reason) = each(
    ("12.5,request,7", "the timestamp has to be like 2027-01-07T08:00:00.250Z"),
    ("2027-02-30T00:00:00Z,request,7", "the timestamp has to be like 2027-01-07T08:00:00.250Z"),
    ("2027-01-07T08:00:00Z,uplink,7", "the direction has to be request or response"),
    ("2027-01-07T08:00:00Z,request, ", "the transaction ID has to have 1 to 128 bytes"),
    ("2027-01-07T08:00:00Z,request,\"7", "a quote isn't closed"),
  )

  expect refusal("{header}{good_line}{line}\n{good_line}") == "line 3: {reason}"
}

test "a line with too few or too many cells is refused" {
  line = each("2027-01-07T08:00:00Z,request", "2027-01-07T08:00:00Z,request,7,8")
  expect refusal("{header}{line}").starts_with("line 2: ")
}

test "an ID may have 128 bytes, and no more" {
  start = "{header}2027-01-07T08:00:00Z,request,"
  expect refusal(start + "x".repeat(128)) == "accepted"
  expect refusal(start + "x".repeat(129)) == "line 2: the transaction ID has to have 1 to 128 bytes"
}

test "a file may have 1,000 columns, and no more" {
  expect refusal(header.trim() + ",".repeat(997)) == "accepted"
  expect refusal(header.trim() + ",".repeat(998)).starts_with("line 1: ")
}

test "a damaged file is read or refused, and never panics" (place: u8, damage: List<u8>) {
  file = "{header}{good_line}{good_line}"
  cut = Int(place) % file.size
  _ = refusal(concat([file.bytes[..cut], damage, file.bytes[cut..]]))
}

// What a row may have besides its message.
data Row { blank_lines_before: Bool, note_has_two_lines: Bool, ends_in_crlf: Bool }

test "each message has its own line, however the rows are laid out" (rows: List<Row>) {
  var file = "timestamp,direction,transaction_id,note\n", lines = List<Int>()
  for row in rows {
    ending = if row.ends_in_crlf { "\r\n" } else { "\n" }
    if row.blank_lines_before { file.add(ending.repeat(2)) }
    lines.push(file.count("\n") + 1)
    note = if row.note_has_two_lines { "\"a{ending}b\"" } else { "" }
    file.add("1970-01-01T00:00:01Z,request,7,{note}{ending}")
  }

  expect parse(file).map(message => message.line) == lines
}

test "two messages can't share a line" {
  expect refusal("{header}{good_line.trim()}\r{good_line}")
    == "line 2: a CR isn't followed by an LF"
}

test "other columns are ignored, even if they share a name" {
  others = each("info,info", "ms,MS", " , ")
  expect refusal("{header.trim()},{others}\n{good_line.trim()},a,b") == "accepted"
}

// A column that the service doesn't use, and where it goes among those before it.
type OtherName = info | capitals | blank | space | lookalike
data OtherColumn { name: OtherName, position: u8 }

table heading(name: OtherName) -> Str {
  :info      => "info"
  :capitals  => "INFO"
  :blank     => ""
  :space     => " "
  :lookalike => "timestamp_2"
}

test "other columns make no difference to the messages" (others: List<OtherColumn>) {
  var names: List<Text> = ["timestamp", "direction", "transaction_id"]
  var cells: List<Text> = ["1970-01-01T00:00:01Z", "request", "7"]
  for other in others.first_items(max_columns - names.size) {
    position = Int(other.position) % (names.size + 1)
    names.insert(position, heading(other.name))
    cells.insert(position, "response")
  }

  expect parse("{names.join(",")}\n{cells.join(",")}") == parse("{header}{good_line}")
}

test "spaces around a cell are ignored, even if it's in quotes" {
  expect parse("{header}1970-01-01T00:00:01Z, \"request\" , \"7\"\n")
    == parse("{header}{good_line}")
}

// The ways that a cell can be written.
type Padding = tight | space | tab
data Style { before: Padding, is_quoted: Bool, after: Padding }
type IdPart = digit | comma | quote | line_break | inner_space
type IdParts = List<IdPart> where it.size <= 8

table blank(padding: Padding) -> Str {
  :tight => ""
  :space => " "
  :tab   => "\t"
}

table spelling(part: IdPart) -> Str {
  :digit       => "0"
  :comma       => ","
  :quote       => "\""
  :line_break  => "\n"
  :inner_space => " "
}

fn written(cells: [Str], styles: [Style; 3]) -> Text {
  var row = List<Text>()
  for i, cell in cells {
    style = styles[i]
    is_quoted = style.is_quoted or cell.has(',') or cell.has('"') or cell.has('\n')
    text = if is_quoted { "\"{cell.replace("\"", "\"\"")}\"" } else { "{cell}" }
    row.push("{blank(style.before)}{text}{blank(style.after)}")
  }

  row.join(",")
}

test "a message is read as it was written, however its cells are quoted and spaced" (
  styles: [Style; 3],
  parts: IdParts,
) {
  id = "a{parts.map(part => spelling(part)).join("")}z"
  names = written(["timestamp", "direction", "transaction_id"], styles)
  row = written(["1970-01-01T00:00:01Z", "request", id], styles)
  start = each("", "\u{feff}")
  messages = parse("{start}{[names, row, row].join(each("\n", "\r\n"))}")
  expect messages.map(it => it.line) == [2, 3 + id.count("\n")]
  expect messages.all(it => {
    it.timestamp == at(1_000_000) and it.direction is :request and it.transaction_id == id
  })
}

test "a line that isn't UTF-8 is named" {
  latin_1 = concat(["{header}{good_line}1970-01-01T00:00:01Z,request,caf", [0xe9], "\n{good_line}"])
  expect refusal(latin_1) == "line 3: the trace isn't UTF-8 text"
}

test "whatever is wrong with a line, the refusal names it" (
  lines_before: u8,
  place: u8,
  damage: List<u8>,
) {
  cut = Int(place) % good_line.size

  // A line break would make it two lines, of which either may be the bad one.
  stray = damage.filter(byte => byte != '\n')
  line = concat([good_line.bytes[..cut], stray, good_line.bytes[cut..]])
  outcome = refusal(concat([header, good_line.repeat(Int(lines_before)), line, good_line]))
  expect outcome == "accepted" or outcome.starts_with("line {Int(lines_before) + 2}: ")
}
