import ./reports { Place, Problem }
import ./samples { scripted }

fn rows_of(report: Report) -> List<List<Text>> {
  var sheet = sheet_of(report)
  csv.rows(sheet.take_text(), ',')
}

expect rows_of(Report { timeout_ms: none }).size == 1

test "the sheet has a row for each problem, with timestamps to the microsecond" {
  rows = rows_of(reports.report_on(scripted(">a@1us <b@2us >a@3us <a@4us"), none))
  expect rows[1..].map(row => row.join("|")) == [
    "orphan_response|b|3|1970-01-01T00:00:00.000002Z|||||",
    "reused_id|a|4|1970-01-01T00:00:00.000003Z|2|1970-01-01T00:00:00.000001Z|||",
  ]
}

test "each row shows the timeout, and a late response shows its request" {
  rows = rows_of(reports.report_on(scripted(">a@1us <a@2002us"), 2))
  expect rows[1..].map(row => row.join("|")) == [
    "timed_out|a|2|1970-01-01T00:00:00.000001Z|||||2",
    "orphan_response|a|3|1970-01-01T00:00:00.002002Z|||2|1970-01-01T00:00:00.000001Z|2",
  ]
}

test "a spreadsheet can't run an ID or change it" {
  (id, cell) =
    each(("17", "17"), ("007", "'007"), ("1E5", "'1E5"), ("=cmd()", "'=cmd()"), ("a,b", "a,b"))
  message = Place { line: 2, timestamp: Moment.epoch() }
  problem = Problem { kind: :orphan_response, transaction_id: id, message, open_request: none }
  expect rows_of(Report { timeout_ms: none, problems: [problem] })[1][1] == cell
}
