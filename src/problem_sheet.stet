// The sheet of a trace's problem messages, which a team sends to a vendor.
import csv
import ./reports { Report }

// IDs come from outside, so the writer marks any that a spreadsheet would run as a formula, or
// would turn into a number or a date.
pub fn sheet_of(report: Report) -> csv.Writer {
  var sheet = csv.Writer.for_people(',', [:general, :codes])
  sheet.write_row([
    "problem",
    "transaction_id",
    "line",
    "timestamp",
    "open_request_line",
    "open_request_timestamp",
    "late_for_line",
    "late_for_timestamp",
    "timeout_ms",
  ])

  timeout_ms = report.timeout_ms.map(ms => "{ms}") else ""
  for problem in report.problems {
    sheet.write_row([
      problem.kind.name,
      problem.transaction_id,
      "{problem.message.line}",
      "{problem.message.timestamp}",
      problem.open_request.map(place => "{place.line}") else "",
      problem.open_request.map(place => "{place.timestamp}") else "",
      problem.late_for.map(place => "{place.line}") else "",
      problem.late_for.map(place => "{place.timestamp}") else "",
      timeout_ms,
    ])
  }

  sheet
}
