// A whole trace's report, latency figures and sheet, and the cache that keeps them.
import csv
import tasks
import server/scenarios { checkpoint, day, kill, start, wait }
import ./helpers {
  Team, capture, investigate, one_pair, outline, sign_up, team_of, team_with_trace, views,
  with_server,
}

test "a trace has a match report and latency figures" with scenarios {
  with_server(() => {
    ann = sign_up("ann")
    trace = "{investigate(ann)}/traces/t"
    expect ann.get("{trace}/report").status() == 404
    expect ann.put(trace, capture, :text).status() == 201

    report = ann.get("{trace}/report")
    expect report.int_at("pairs.size") == 2 and report.int_at("problems.size") == 2
    expect report.text_at("pairs.0.transaction_id") == "18"
    expect report.int_at("pairs.0.latency_us") == 15_000
    expect report.int_at("pairs.1.request.line") == 2
      and report.int_at("pairs.1.response.line") == 6
    expect report.text_at("problems.0.kind") == "reused_id"
    expect report.text_at("problems.1.kind") == "orphan_response"
    expect report.int_at("unanswered.0.request.line") == 5
    expect ann.get("{trace}/report?page=2").status() == 404
    expect ann.get("{trace}/report?page=0").status() == 400

    figures = ann.get("{trace}/latency")
    expect figures.int_at("all.mean_us") == 27_500
      and figures.int_at("unambiguous.max_us") == 15_000
  })
}

test "a long trace is matched across its batches, and can be replaced" with scenarios {
  set_time_limit(2m)
  with_server(() => {
    ann = sign_up("ann")
    trace = "{investigate(ann)}/traces/t"
    var file = "timestamp,direction,transaction_id\n"
    for id in 0..5_001 { file.add("2027-01-07T08:00:00Z,request,{id}\n") }
    for id in reverse 0..5_001 { file.add("2027-01-07T08:00:01Z,response,{id}\n") }
    expect ann.put(trace, file, :text).status() == 201

    expect ann.get("{trace}/report").int_at("pairs.size") == 5_000
    last = ann.get("{trace}/report?page=2")
    expect last.int_at("pages") == 2 and last.int_at("totals.pairs") == 5_001
    expect last.int_at("pairs.0.request.line") == 2
      and last.int_at("pairs.0.response.line") == 10_003

    expect ann.put(trace, capture, :text).status() == 200
    kill()
    start([])
    expect ann.get("{trace}/report").int_at("totals.pairs") == 2
  })
}

test "a trace's problems are downloaded as a sheet" with scenarios {
  with_server(() => {
    ann = sign_up("ann")
    trace = "{investigate(ann)}/traces/site4.csv"
    expect ann.put(trace, capture, :text).status() == 201

    sheet = ann.get("{trace}/problems.csv")
    expect sheet.header("content-type") == "text/csv; charset=utf-8"
    expect sheet.header("content-disposition").contains("site4-problems.csv")
    expect sheet.body
      == "\u{feff}"
        + "problem,transaction_id,line,timestamp,open_request_line,open_request_timestamp,"
        + "late_for_line,late_for_timestamp,timeout_ms\r\n"
        + "reused_id,17,5,2027-01-07T08:00:00.030Z,2,2027-01-07T08:00:00.000Z,,,\r\n"
        + "orphan_response,99,7,2027-01-07T08:00:00.050Z,,,,,\r\n"
  })
}

test "IDs that only look alike aren't paired, and the sheet may mark one in the middle"
    with scenarios {
  with_server(() => {
    Team { ann, trace, .. } = team_with_trace(">7 >a <07 <A <7\u{a0} <a;-b")
    expect outline(ann.get("{trace}/report")) == [
      "orphan_response 4",
      "orphan_response 5",
      "orphan_response 6",
      "orphan_response 7",
      "unanswered 2",
      "unanswered 3",
    ]

    expect csv.rows(ann.get("{trace}/problems.csv").body, ',').last()?.get(1) == "a;'-b"
  })
}

test "a leap second is read as the second after it" with scenarios {
  file = """
    timestamp,direction,transaction_id
    2016-12-31T23:59:59.990Z,request,7
    2016-12-31T23:59:60.010Z,response,7
    """

  with_server(() => {
    ann = sign_up("ann")
    trace = "{investigate(ann)}/traces/t"
    expect ann.put(trace, file, :text).status() == 201
    report = ann.get("{trace}/report")
    expect report.int_at("pairs.0.latency_us") == 20_000
    expect report.text_at("pairs.0.response.timestamp") == "2017-01-01T00:00:00.010Z"
  })
}

test "of several bad parameters, the timeout is named first, then the window, then the page"
    with scenarios {
  with_server(() => {
    Team { ann, trace, .. } = team_with_trace("")
    for (query, field) in [
      ("page=0&since=x&timeout_ms=0", "timeout_ms"),
      ("since=%ff&timeout_ms=0", "timeout_ms"),
      ("page=0&since=x", "since"),
      ("page=0", "page"),
    ] {
      refused = ann.get("{trace}/report?{query}")
      expect refused.status() == 400 and refused.text_at("field") == field
    }
  })
}

test "a parameter that an answer doesn't take is ignored, but a repeated one is refused"
    with scenarios {
  with_server(() => {
    Team { ann, trace, .. } = team_with_trace("")
    for view in views {
      expect ann.get("{trace}/{view}?page=0").status() == if view == "report" { 400 } else { 200 }
      expect ann.get("{trace}/{view}?Since=x").status() == 200
      expect ann.get("{trace}/{view}?timeout_ms=5&timeout_ms=5").status() == 400
    }
  })
}

test "a report is worked out once for the whole team, until its trace changes" with scenarios {
  (view, field) = each(("report", "pairs.0.latency_us"), ("latency", "all.max_us"))
  with_server(() => {
    Team { ann, bo, path, trace } = team_of(sign_up("ann"))
    expect ann.put(trace, one_pair("7", 1), :text).status() == 201

    first = checkpoint()
    expect ann.get("{trace}/{view}").int_at(field) == 1_000_000
    expect first.was_logged("match trace")

    wait(day)
    expect ann.put("{path}/traces/other", capture, :text).status() == 201
    later = checkpoint()
    expect bo.get("{trace}/{view}").int_at(field) == 1_000_000
    expect not later.was_logged("match trace")

    expect bo.put(trace, one_pair("7", 2), :text).status() == 200
    expect ann.get("{trace}/{view}").int_at(field) == 2_000_000

    // What's still in the cache can't be reached without the trace, or from outside the team.
    expect ann.delete("{path}/team/bo").status() == 204
    expect bo.get("{trace}/{view}").status() == 404
    expect ann.delete(trace).status() == 204
    expect ann.get("{trace}/{view}").status() == 404
  })
}

test "reports that are read while a trace is replaced leave nothing stale" with scenarios {
  with_server(() => {
    ann = sign_up("ann")
    trace = "{investigate(ann)}/traces/t"
    expect ann.put(trace, one_pair("7", 1), :text).status() == 201

    // Two tasks replace the trace, and two read it.
    _ = simulate(only: [], () => tasks.map_index(4, i => {
      if i < 2 {
        expect ann.put(trace, one_pair("7", i + 2), :text).status() == 200
      } else {
        expect ann.get("{trace}/latency").int_at("all.max_us") is 1_000_000 | 2_000_000 | 3_000_000
      }
    }))

    expect ann.get(trace).body
      == one_pair("7", ann.get("{trace}/latency").int_at("all.max_us") / 1_000_000)
    for seconds in 1..=3 {
      expect ann.put(trace, one_pair("7", seconds), :text).status() == 200
      expect ann.get("{trace}/latency").int_at("all.max_us") == seconds * 1_000_000
    }
  })
}
