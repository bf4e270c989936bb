// What the scenes share. A scene runs the real server on a simulated network, disk and clock.
import json
import time
import server/scenarios { Reply, TestClient, anonymous, as_user }
import ../main
import ../samples

pub fn with_server(scenario: fn()) { scenarios.run(main.main, scenario) }

// `route` is /join or /login.
pub fn send_login(route: Str, name: Str, password: Str) -> Reply {
  anonymous().post(route, json.object().put("name", name).put("password", password).finish())
}

pub fn password_of(name: Str) -> Text { "{name} password" }

pub fn sign_up_with(name: Str, password: Str) -> TestClient {
  as_user(name).with_login(send_login("/join", name, password))
}

pub fn sign_up(name: Str) -> TestClient { sign_up_with(name, password_of(name)) }

pub fn log_in(name: Str) -> TestClient {
  as_user(name).with_login(send_login("/login", name, password_of(name)))
}

pub fn close_with(client: TestClient, password: Str) -> Reply {
  client.call("DELETE", "/me", json.object().put("password", password).finish())
}

pub fn close_account(client: TestClient) -> Reply { close_with(client, password_of(client.name)) }

// Starts an investigation, and returns its path.
pub fn investigate(lead: TestClient) -> Text {
  reply = lead.post("/investigations", "\{\"title\":\"Calls that {lead.name} dropped\"}")
  expect reply.status() == 201
  "/investigations/{reply.text_at("id")}"
}

// Ann leads the investigation at `path`, and Bo is her teammate. `trace` is the path of the trace
// "a" in it, whether or not that's been uploaded.
pub data Team { ann: TestClient, bo: TestClient, path: Text, trace: Text }

// Signs Bo up, and has Ann start an investigation with him.
pub fn team_of(ann: TestClient) -> Team {
  (bo, path) = (sign_up("bo"), investigate(ann))
  expect ann.put("{path}/team/bo", "").status() == 204
  Team { ann, bo, path, trace: "{path}/traces/a" }
}

pub fn team_with_trace(script: Str) -> Team {
  team = team_of(sign_up("ann"))
  expect team.ann.put(team.trace, trace_of(script), :text).status() == 201
  team
}

pub fn set_timeout(client: TestClient, path: Str, ms: Int) -> Reply {
  client.put("{path}/timeout", json.object().put("timeout_ms", ms).finish())
}

pub fn upload_pair(client: TestClient, path: Str, i: Int) -> Reply {
  client.put("{path}/traces/{i}", one_pair("7", i), :text)
}

pub const views: List<Text> = ["report", "latency", "problems.csv"]

// Line 5 reuses an ID, and line 7 is an orphan.
pub const capture = """
  timestamp,direction,transaction_id,note
  2027-01-07T08:00:00.000Z,request,17,attach
  2027-01-07T08:00:00.010Z,request,18,attach
  2027-01-07T08:00:00.025Z,response,18,ok
  2027-01-07T08:00:00.030Z,request,17,retry
  2027-01-07T08:00:00.040Z,response,17,ok
  2027-01-07T08:00:00.050Z,response,99,ok
  """

// A trace with one pair, whose latency is `seconds`.
pub fn one_pair(id: Str, seconds: Int) -> Text {
  """
    timestamp,direction,transaction_id
    2027-01-07T08:00:00Z,request,{id}
    2027-01-07T08:00:{seconds.zero_pad(2)}Z,response,{id}
    """
}

// Writes the file for a script that starts at 08:00. `samples.scripted` explains the notation.
pub fn trace_of(script: Str) -> Text {
  start = time.parse("2027-01-07T08:00:00Z") else panic("that's a time")
  var file = "timestamp,direction,transaction_id\n"
  for message in samples.scripted(script, start) {
    file.add("{message.timestamp},{message.direction},{message.transaction_id}\n")
  }

  file
}

pub const incident =
  ">1@0ms <1@10ms >2@1000ms >3@1100ms <3@1150ms <2@1400ms <9@1500ms >4@2000ms <4@2020ms >5@2500ms"

// The call on line 2 waits through all of the second from 08:00:01.
pub const stall = ">1@900ms >2@1100ms <2@1110ms <1@2100ms"

// Returns a line for each entry in a report's lists.
pub fn outline(report: Reply) -> List<Text> {
  var entries = List<Text>()
  for i in 0..report.int_at("pairs.size") {
    lines = "{report.int_at("pairs.{i}.request.line")}-{report.int_at("pairs.{i}.response.line")}"
    mark = if report.json_at("pairs.{i}.ambiguous") == "true" { " ambiguous" } else { "" }
    entries.push("pair {lines} {report.json_at("pairs.{i}.latency_us")}{mark}")
  }

  for i in 0..report.int_at("problems.size") {
    var entry = "{report.text_at("problems.{i}.kind")} {report.int_at("problems.{i}.message.line")}"
    for field in ["open_request", "late_for"] {
      if report.json_at("problems.{i}.{field}") == "null" { continue }
      entry.add(" {field} {report.int_at("problems.{i}.{field}.line")}")
    }

    entries.push(entry)
  }

  for i in 0..report.int_at("unanswered.size") {
    entries.push("unanswered {report.int_at("unanswered.{i}.request.line")}")
  }

  entries
}

pub fn sheet_rows(sheet: Reply) -> List<Text> { sheet.body.lines()[1..].map(line => "{line}") }

// What a trace's report, figures and sheet should say. `entries` is the report's outline, and each
// of its pairs has a latency.
pub data Findings {
  timeout_ms: Int? = none,
  since: Text? = none,
  until: Text? = none,
  entries: List<Text>,
  min_mean_max_us: List<Int>,
  rows: List<Text>,
}

fn Findings.count(self, word: Str) -> Int { @entries.count(entry => entry.contains(word)) }

// Asks for all three answers with the same query, and checks them.
pub fn expect_findings(client: TestClient, trace: Str, expected: Findings, query: Str = "") {
  suffix = if query.is_empty() { "" } else { "?{query}" }
  report = client.get("{trace}/report{suffix}")
  figures = client.get("{trace}/latency{suffix}")
  for reply in [report, figures] {
    expect reply.json_at("timeout_ms") == json.encode(expected.timeout_ms)
    expect reply.json_at("since") == json.encode(expected.since)
    expect reply.json_at("until") == json.encode(expected.until)
  }

  expect outline(report) == expected.entries
  expect report.json_at("totals")
    == json.object()
      .put("pairs", expected.count("pair"))
      .put("orphan_responses", expected.count("orphan_response"))
      .put("reused_ids", expected.count("reused_id"))
      .put("unanswered", expected.count("unanswered"))
      .put("timed_out", expected.count("timed_out"))
      .put("late_responses", expected.count("late_for"))
      .finish()

  expect figures.int_at("all.pairs") == expected.count("pair")
  expect figures.int_at("timed_out") == expected.count("timed_out")
  expect ["min_us", "mean_us", "max_us"].map(field => figures.int_at("all.{field}"))
    == expected.min_mean_max_us
  expect sheet_rows(client.get("{trace}/problems.csv{suffix}")) == expected.rows
}
