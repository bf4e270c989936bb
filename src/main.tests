// These tests run the real server on a simulated network, disk and clock.
import json
import tasks
import server/access_test { Customer }
import server/request_search
import server/scenarios {
  Reply, TestClient, anonymous, as_user, becomes_true, checkpoint, count_files_containing, day,
  kill, power_loss, start, wait,
}
import server/two_worlds

fn with_server(scenario: fn()) { scenarios.run(main, scenario) }

fn sign_up(name: Str) -> TestClient {
  as_user(name).with_login(anonymous().post("/join", "name={name}&password={name}+password", :form))
}

fn log_in(name: Str) -> TestClient {
  as_user(name)
    .with_login(anonymous().post("/login", "name={name}&password={name}+password", :form))
}

// Starts an investigation, and returns its path.
fn investigate(lead: TestClient) -> Text {
  reply = lead.post("/investigations", "\{\"title\":\"Calls that {lead.name} dropped\"}")
  expect reply.status() == 201
  "/investigations/{reply.text_at("id")}"
}

// Line 5 reuses an ID, and line 7 is an orphan.
const capture = """
  timestamp,direction,transaction_id,note
  2027-01-07T08:00:00.000Z,request,17,attach
  2027-01-07T08:00:00.010Z,request,18,attach
  2027-01-07T08:00:00.025Z,response,18,ok
  2027-01-07T08:00:00.030Z,request,17,retry
  2027-01-07T08:00:00.040Z,response,17,ok
  2027-01-07T08:00:00.050Z,response,99,ok
  """

// A trace with one pair, whose latency is `seconds`.
fn one_pair(id: Str, seconds: Int) -> Text {
  """
    timestamp,direction,transaction_id
    2027-01-07T08:00:00Z,request,{id}
    2027-01-07T08:00:{seconds.zero_pad(2)}Z,response,{id}
    """
}

test "an investigation is started once for each idempotency key, even across a crash"
    with scenarios {
  with_server(() => {
    ann = sign_up("ann").with_header("idempotency-key", "k")
    first = investigate(ann)
    kill()
    start([])
    expect investigate(ann) == first
  })
}

test "an investigation needs a title and a member" with scenarios {
  with_server(() => {
    expect sign_up("ann").post("/investigations", `{"title":""}`).status() == 400
    expect anonymous().post("/investigations", `{"title":"a"}`).status() == 401
  })
}

test "a lead adds and removes teammates, who see the investigation meanwhile" with scenarios {
  with_server(() => {
    (ann, bo) = (sign_up("ann"), sign_up("bo"))
    path = investigate(ann)
    expect bo.get(path).status() == 404
    expect bo.put("{path}/team/bo", "").status() == 404
    expect ann.put("{path}/team/nobody", "").status() == 404

    for name in ["bo", "bo", "ann"] { expect ann.put("{path}/team/{name}", "").status() == 204 }
    expect bo.get(path).json_at("team")
      == `[{"name":"ann","role":"lead"},{"name":"bo","role":"teammate"}]`
    expect bo.get("/investigations").text_at("investigations.0.title") == "Calls that ann dropped"

    expect ann.delete("{path}/team/bo").status() == 204
    expect bo.get(path).status() == 404
    expect bo.get("/investigations").int_at("investigations.size") == 0
  })
}

test "a teammate may leave, but only the lead manages the investigation" with scenarios {
  with_server(() => {
    (ann, bo, _) = (sign_up("ann"), sign_up("bo"), sign_up("cy"))
    path = investigate(ann)
    expect ann.put("{path}/team/bo", "").status() == 204

    expect bo.put("{path}/team/cy", "").status() == 403
    expect bo.delete("{path}/team/ann").status() == 403
    expect bo.delete(path).status() == 403
    expect ann.delete("{path}/team/ann").status() == 409
    expect ann.delete("{path}/team/cy").status() == 404
    expect bo.delete("{path}/team/bo").status() == 204

    expect ann.delete(path).status() == 204
    expect ann.get(path).status() == 404
  })
}

test "investigations are listed in pages" with scenarios {
  with_server(() => {
    ann = sign_up("ann")
    for _ in 0..3 { _ = investigate(ann) }
    first = ann.get("/investigations?limit=2")
    second = ann.get("/investigations?limit=2&from={first.text_at("next")}")
    expect first.int_at("investigations.size") == 2 and second.int_at("investigations.size") == 1
    expect second.json_at("next") == "null"
  })
}

test "a team's trace is kept as it was sent, until it's replaced or deleted" with scenarios {
  with_server(() => {
    (ann, bo) = (sign_up("ann"), sign_up("bo"))
    path = investigate(ann)
    trace = "{path}/traces/site%204.csv"
    expect bo.put(trace, capture, :text).status() == 404
    expect ann.put("{path}/team/bo", "").status() == 204
    expect bo.put(trace, capture, :text).status() == 201

    power_loss()
    start([])
    expect ann.get(trace).body == capture
    expect count_files_containing("17,retry") == 1
    listed = ann.get("{path}/traces")
    expect listed.text_at("traces.0.name") == "site 4.csv"
    expect listed.int_at("traces.0.messages") == 6
      and listed.int_at("traces.0.bytes") == capture.size

    expect ann.put(trace, one_pair("7", 1), :text).status() == 200
    expect bo.get(trace).body == one_pair("7", 1)

    expect bo.delete(trace).status() == 204
    expect ann.get(trace).status() == 404 and ann.delete(trace).status() == 404
  })
}

test "an upload ignores an idempotency key, so the last one wins" with scenarios {
  with_server(() => {
    ann = sign_up("ann")
    trace = "{investigate(ann)}/traces/t"
    repeating = ann.with_header("idempotency-key", "k")
    expect repeating.put(trace, one_pair("7", 1), :text).status() == 201
    expect repeating.put(trace, one_pair("7", 2), :text).status() == 200
    expect ann.get(trace).body == one_pair("7", 2)
  })
}

test "a title or a trace's name may have 200 characters, and no more" with scenarios {
  with_server(() => {
    ann = sign_up("ann")
    path = investigate(ann)
    for (size, started, uploaded) in [(200, 201, 201), (201, 400, 404)] {
      text = "é".repeat(size)
      expect ann.post("/investigations", json.object().put("title", text).finish()).status()
        == started
      expect ann.put("{path}/traces/{text.percent_encode()}", capture, :text).status() == uploaded
    }
  })
}

test "a bad upload is explained, and leaves the earlier trace alone" with scenarios {
  with_server(() => {
    ann = sign_up("ann")
    trace = "{investigate(ann)}/traces/t"
    expect ann.put(trace, capture, :text).status() == 201

    refused = ann.put(trace, capture.replace("response,99", "reply,99"), :text)
    expect refused.status() == 400 and refused.text_at("error") == "bad_trace"
    expect refused.text_at("message") == "line 7: the direction has to be request or response"
    expect ann.get(trace).body == capture
  })
}

test "an upload that races with its investigation's deletion leaves nothing behind" with scenarios {
  with_server(() => {
    ann = sign_up("ann")
    path = investigate(ann)
    statuses = simulate(only: [], () => tasks.map_index(2, i => {
      if i == 0 {
        ann.delete(path).status()
      } else {
        ann.put("{path}/traces/t", capture, :text).status()
      }
    }))

    expect statuses[0] == 204 and statuses[1] is 201 | 404

    // The file would stay for as long as any row held it.
    expect becomes_true(1m, () => count_files_containing("17,retry") == 0)
  })
}

test "a trace has a match report and latency figures" with scenarios {
  with_server(() => {
    ann = sign_up("ann")
    trace = "{investigate(ann)}/traces/t"
    expect ann.get("{trace}/report").status() == 404
    expect ann.put(trace, capture, :text).status() == 201

    report = ann.get("{trace}/report")
    expect report.int_at("pairs.size") == 2 and report.int_at("problems.size") == 2
    expect report.text_at("pairs.0.transaction_id") == "18"
    expect report.int_at("pairs.0.latency_us") == 15_000
    expect report.int_at("pairs.1.request.line") == 2
      and report.int_at("pairs.1.response.line") == 6
    expect report.text_at("problems.0.kind") == "reused_id"
    expect report.text_at("problems.1.kind") == "orphan_response"
    expect report.int_at("unanswered.0.request.line") == 5
    expect ann.get("{trace}/report?page=2").status() == 404
    expect ann.get("{trace}/report?page=0").status() == 400

    figures = ann.get("{trace}/latency")
    expect figures.int_at("all.mean_us") == 27_500
      and figures.int_at("unambiguous.max_us") == 15_000
  })
}

test "a long trace is matched across its batches, and can be replaced" with scenarios {
  set_time_limit(2m)
  with_server(() => {
    ann = sign_up("ann")
    trace = "{investigate(ann)}/traces/t"
    var file = "timestamp,direction,transaction_id\n"
    for id in 0..5_001 { file.add("2027-01-07T08:00:00Z,request,{id}\n") }
    for id in reverse 0..5_001 { file.add("2027-01-07T08:00:01Z,response,{id}\n") }
    expect ann.put(trace, file, :text).status() == 201

    expect ann.get("{trace}/report").int_at("pairs.size") == 5_000
    last = ann.get("{trace}/report?page=2")
    expect last.int_at("pages") == 2 and last.int_at("totals.pairs") == 5_001
    expect last.int_at("pairs.0.request.line") == 2
      and last.int_at("pairs.0.response.line") == 10_003

    expect ann.put(trace, capture, :text).status() == 200
    kill()
    start([])
    expect ann.get("{trace}/report").int_at("totals.pairs") == 2
  })
}

test "a trace's problems are downloaded as a sheet" with scenarios {
  with_server(() => {
    ann = sign_up("ann")
    trace = "{investigate(ann)}/traces/site4.csv"
    expect ann.put(trace, capture, :text).status() == 201

    sheet = ann.get("{trace}/problems.csv")
    expect sheet.header("content-type") == "text/csv; charset=utf-8"
    expect sheet.header("content-disposition").contains("site4-problems.csv")
    expect sheet.body
      == "\u{feff}"
        + "problem,transaction_id,line,timestamp,open_request_line,open_request_timestamp,"
        + "late_for_line,late_for_timestamp,timeout_ms\r\n"
        + "reused_id,17,5,2027-01-07T08:00:00.030Z,2,2027-01-07T08:00:00.000Z,,,\r\n"
        + "orphan_response,99,7,2027-01-07T08:00:00.050Z,,,,,\r\n"
  })
}

test "a report is worked out once for the whole team, until its trace changes" with scenarios {
  (view, field) = each(("report", "pairs.0.latency_us"), ("latency", "all.max_us"))
  with_server(() => {
    (ann, bo) = (sign_up("ann"), sign_up("bo"))
    path = investigate(ann)
    trace = "{path}/traces/t"
    expect ann.put("{path}/team/bo", "").status() == 204
    expect ann.put(trace, one_pair("7", 1), :text).status() == 201

    first = checkpoint()
    expect ann.get("{trace}/{view}").int_at(field) == 1_000_000
    expect first.was_logged("match trace")

    wait(day)
    expect ann.put("{path}/traces/other", capture, :text).status() == 201
    later = checkpoint()
    expect bo.get("{trace}/{view}").int_at(field) == 1_000_000
    expect not later.was_logged("match trace")

    expect bo.put(trace, one_pair("7", 2), :text).status() == 200
    expect ann.get("{trace}/{view}").int_at(field) == 2_000_000

    // What's still in the cache can't be reached without the trace, or from outside the team.
    expect ann.delete("{path}/team/bo").status() == 204
    expect bo.get("{trace}/{view}").status() == 404
    expect ann.delete(trace).status() == 204
    expect ann.get("{trace}/{view}").status() == 404
  })
}

test "reports that are read while a trace is replaced leave nothing stale" with scenarios {
  with_server(() => {
    ann = sign_up("ann")
    trace = "{investigate(ann)}/traces/t"
    expect ann.put(trace, one_pair("7", 1), :text).status() == 201

    // Two tasks replace the trace, and two read it.
    _ = simulate(only: [], () => tasks.map_index(4, i => {
      if i < 2 {
        expect ann.put(trace, one_pair("7", i + 2), :text).status() == 200
      } else {
        expect ann.get("{trace}/latency").int_at("all.max_us") is 1_000_000 | 2_000_000 | 3_000_000
      }
    }))

    expect ann.get(trace).body
      == one_pair("7", ann.get("{trace}/latency").int_at("all.max_us") / 1_000_000)
    for seconds in 1..=3 {
      expect ann.put(trace, one_pair("7", seconds), :text).status() == 200
      expect ann.get("{trace}/latency").int_at("all.max_us") == seconds * 1_000_000
    }
  })
}

type Member = ann | bo
type Name = first | second

// Each member leads one investigation, so `lead` says which one an action is on.
type Action =
  | upload(by: Member, lead: Member, name: Name)
  | delete(by: Member, lead: Member, name: Name)
  | share(lead: Member)
  | unshare(lead: Member)
  | crash

type Actions = List<Action> where it.size <= 12

fn Member.other(self) -> Member {
  if self is :ann { :bo } else { :ann }
}

// After each action, both members ask for every report, so one that's stale or someone else's
// would be in the cache. Each upload has a latency of its own.
test "the server agrees with a plain map of teams and traces" (actions: Actions) with scenarios {
  set_time_limit(2m)
  with_server(() => {
    clients = Member.all.map(member => sign_up(member.name))
    paths = clients.map(client => investigate(client))
    var shared = Set<Member>(), latencies = Map<(Member, Name), Int>()
    for seconds, action in actions {
      match action {
        :upload(by, lead, name) => {
          reply =
            clients[Int(by)].put("{paths[Int(lead)]}/traces/{name}", one_pair("7", seconds), :text)
          if by == lead or shared.has(lead) {
            expect reply.status() == if latencies.has((lead, name)) { 200 } else { 201 }
            latencies[(lead, name)] = seconds * 1_000_000
          } else {
            expect reply.status() == 404
          }
        }
        :delete(by, lead, name) => {
          is_gone =
            (by == lead or shared.has(lead)) and latencies.swap_remove((lead, name)) is not none
          expect clients[Int(by)].delete("{paths[Int(lead)]}/traces/{name}").status()
            == if is_gone { 204 } else { 404 }
        }
        :share(lead) => {
          expect clients[Int(lead)].put("{paths[Int(lead)]}/team/{lead.other()}", "").status()
            == 204
          shared.add(lead)
        }
        :unshare(lead) => {
          expect clients[Int(lead)].delete("{paths[Int(lead)]}/team/{lead.other()}").status()
            == if shared.has(lead) { 204 } else { 404 }
          shared.retain(it => it != lead)
        }
        :crash => {
          power_loss()
          start([])
        }
      }

      for lead in Member.all {
        for name in Name.all {
          for by in Member.all {
            report = clients[Int(by)].get("{paths[Int(lead)]}/traces/{name}/report")
            if (by == lead or shared.has(lead)) and latencies.get((lead, name)) is some(micros) {
              expect report.int_at("pairs.0.latency_us") == micros
            } else {
              expect report.status() == 404
            }
          }
        }
      }
    }
  })
}

fn upload_pair(client: TestClient, path: Str, i: Int) -> Reply {
  client.put("{path}/traces/{i}", one_pair("7", i), :text)
}

// This runs many times, each with a different fault inside `simulate`: a crash, a power loss, a
// full disk or a failed sync, at each write and sync in turn.
test "whatever fails, an acknowledged upload is kept, and a report agrees with its file"
    with scenarios {
  set_time_limit(5m)
  with_server(() => {
    ann = sign_up("ann")
    path = investigate(ann)
    expect ann.put("{path}/traces/0", one_pair("7", 59), :text).status() == 201
    replies = simulate(() => tasks.map_index(2, i => upload_pair(ann, path, i)))

    for i, reply in replies {
      file = ann.get("{path}/traces/{i}")
      figures = ann.get("{path}/traces/{i}/latency")
      if file.body == one_pair("7", i) {
        expect figures.int_at("all.max_us") == i * 1_000_000
        continue
      }

      // The upload wasn't saved, so the trace is as it was.
      expect reply.end is not :status(200 | 201)
      if i == 0 {
        expect file.body == one_pair("7", 59) and figures.int_at("all.max_us") == 59_000_000
      } else {
        expect file.status() == 404 and figures.status() == 404
      }
    }

    // A client that got no reply sends its file again.
    for i in 0..2 { expect upload_pair(ann, path, i).status() is 200 | 201 }
    expect ann.get("{path}/traces").int_at("traces.size") == 2
  })
}

// This runs in two worlds, and Ann uploads her trace in only one. Then Bo and a guest try every
// route, and the test fails if they're sent anything different.
test "nobody outside the team can tell that it has a trace" with scenarios {
  two_worlds.run(with_server, worlds => {
    (ann, bo) = (sign_up("ann"), sign_up("bo"))
    trace = "{investigate(ann)}/traces/outage"
    _ = worlds.secretly(
      owner: ann,
      outsiders: [bo, anonymous()],
      () => ann.put(trace, capture, :text),
    )
    worlds.also_get([trace, "{trace}/report", "{trace}/latency", "{trace}/problems.csv"])
  })
}

// Bo's trace has the same name as Ann's, and her figures are in the cache before he asks for his.
test "another team's trace makes no difference to a report" with scenarios {
  two_worlds.run(with_server, worlds => {
    (ann, bo) = (sign_up("ann"), sign_up("bo"))
    path = investigate(ann)
    (anns, bos) = ("{path}/traces/t", "{investigate(bo)}/traces/t")
    expect bo.put(bos, one_pair("7", 1), :text).status() == 201
    _ = worlds.secretly_either(
      owner: ann,
      outsiders: [bo, anonymous()],
      () => ann.put(anns, one_pair("7", 2), :text),
      () => ann.put(anns, one_pair("8", 3), :text),
    )

    expect bo.put("{path}/team/bo", "").status() == 404
    expect bo.delete("{path}/team/ann").status() == 404
    for trace in [anns, bos] {
      worlds.also_get([trace, "{trace}/report", "{trace}/latency", "{trace}/problems.csv"])
    }
  })
}

// Creates one team for the tests below, which find each route by themselves.
fn set_up_team(name: Str) -> Customer {
  (lead, teammate, spare) = (sign_up(name), sign_up("{name}_mate"), sign_up("{name}_spare"))
  second_session = log_in(name)
  path = investigate(lead)
  for member in [teammate, spare] {
    expect lead.put("{path}/team/{member.name}", "").status() == 204
  }

  expect teammate.put("{path}/traces/{name}.csv", capture.replace("99", name), :text).status()
    == 201

  Customer {
    people: [lead, teammate],
    leavers: [
      (spare, lead.new_request("DELETE", "{path}/team/{spare.name}", "")),
      (second_session, second_session.new_request("POST", "/logout", "")),
    ],
  }
}

test "each route keeps teams apart" with scenarios {
  set_time_limit(5m)

  // One engineer may be on several teams, so a lead may name any member.
  access_test.run(with_server, set_up_team, [
    :shared_input("PUT /investigations/:id/team/:member", "member"),
  ])
}

// This sends thousands of generated requests, and fails if one breaks a rule in state.stet, causes
// a panic or gets a 500.
test "no sequence of requests breaks a rule" (seed: request_search.Seed) with scenarios {
  request_search.run(with_server, seed, set_up_team)
}

test "an old session needs the password to delete the account" with scenarios {
  with_server(() => {
    ann = sign_up("ann")
    wait(day)
    expect ann.delete("/me").status() == 403
    expect ann.call("DELETE", "/me", `{"password":"ann password"}`).status() == 204
  })
}

test "a lead's investigations go with their account, but a teammate's uploads stay" with scenarios {
  with_server(() => {
    (ann, bo) = (sign_up("ann"), sign_up("bo"))
    (anns, bos) = (investigate(ann), investigate(bo))
    expect ann.put("{anns}/team/bo", "").status() == 204
    expect bo.put("{bos}/team/ann", "").status() == 204
    for path in [anns, bos] {
      expect ann.put("{path}/traces/t", capture, :text).status() == 201
    }

    expect ann.delete("/me").status() == 204
    expect becomes_true(1m, () => bo.get(anns).status() == 404)
    expect bo.get(bos).int_at("team.size") == 1
    expect bo.get("{bos}/traces/t").body == capture
  })
}

// A rule in state.stet stops any change that edits over 100 investigations.
test "a closed account is cleaned up, however many teams it's on" with scenarios {
  set_time_limit(2m)
  (led, joined) = each((101, 1), (1, 101))
  with_server(() => {
    (ann, bo) = (sign_up("ann"), sign_up("bo"))
    for _ in 0..led {
      expect ann.put("{investigate(ann)}/team/bo", "").status() == 204
    }

    for _ in 0..joined {
      expect bo.put("{investigate(bo)}/team/ann", "").status() == 204
    }

    expect ann.delete("/me").status() == 204
    wait(1m)
    expect bo.get("/investigations?limit=200").int_at("investigations.size") == joined
  })
}

test "a name that looks like an email address is refused, since no lead could add it"
    with scenarios {
  with_server(() => {
    login = `{"name":"bo@example.com","password":"a long password"}`
    refused = anonymous().post("/join", login)
    expect refused.status() == 400 and refused.text_at("error") == "bad_name"
    expect anonymous().post("/login", login).status() == 401
  })
}

type NamePart = word | capitals | accent | domain | at | space | slash | percent | dot
type NameParts = List<NamePart> where it.size <= 4

table spelling(part: NamePart) -> Str {
  :word     => "bo"
  :capitals => "CY"
  :accent   => "é"
  :domain   => "@example.com"
  :at       => "@"
  :space    => " "
  :slash    => "/"
  :percent  => "%41"
  :dot      => "."
}

test "whoever can sign up can be added to a team, and taken off it" (parts: NameParts)
    with scenarios {
  name = parts.map(part => spelling(part)).join("")
  with_server(() => {
    login = json.object().put("name", name).put("password", "a long password").finish()
    joined = anonymous().post("/join", login)
    if parts.all(part => part is :word | :capitals | :accent) and not parts.is_empty() {
      expect joined.status() == 200
    } else if joined.status() == 400 {
      return
    }

    (ann, newcomer) = (sign_up("ann"), as_user("newcomer").with_login(joined))
    path = investigate(ann)
    expect ann.put("{path}/team/{name.percent_encode()}", "").status() == 204
    expect newcomer.get(path).text_at("team.1.name") == name
    expect ann.delete("{path}/team/{name.percent_encode()}").status() == 204
    expect newcomer.get(path).status() == 404
  })
}
