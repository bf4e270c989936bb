// Saving a timeout, or trying one for a single answer.
import tasks
import server/scenarios { power_loss, start }
import ./helpers {
  Findings, Team, expect_findings, investigate, outline, set_timeout, sheet_rows, sign_up,
  team_with_trace, trace_of, views, with_server,
}

// The response to line 2 was lost.
const lost_response = ">7@0ms >7@1000ms <7@1010ms >7@2000ms <7@2010ms"

// What's found in `lost_response` under a timeout that's too long to matter, or none.
fn spoiled(timeout_ms: Int? = none) -> Findings {
  cell = timeout_ms.map(ms => "{ms}") else ""
  Findings {
    timeout_ms,
    entries: [
      "pair 2-4 1010000 ambiguous",
      "pair 3-6 1010000 ambiguous",
      "reused_id 3 open_request 2",
      "reused_id 5 open_request 3",
      "unanswered 5",
    ],
    min_mean_max_us: [1_010_000, 1_010_000, 1_010_000],
    rows: [
      "reused_id,7,3,2027-01-07T08:00:01.000Z,2,2027-01-07T08:00:00.000Z,,,{cell}",
      "reused_id,7,5,2027-01-07T08:00:02.000Z,3,2027-01-07T08:00:01.000Z,,,{cell}",
    ],
  }
}

// What's found in it under a timeout of 100 ms.
const timed_out = Findings {
  timeout_ms: 100,
  entries: ["pair 3-4 10000", "pair 5-6 10000", "timed_out 2"],
  min_mean_max_us: [10_000, 10_000, 10_000],
  rows: ["timed_out,7,2,2027-01-07T08:00:00.000Z,,,,,100"],
}

test "a timeout applies to the team's stored traces, until it's removed" with scenarios {
  with_server(() => {
    Team { ann, bo, path, trace } = team_with_trace(lost_response)
    expect bo.get(path).json_at("timeout_ms") == "null"
    expect_findings(bo, trace, spoiled())

    expect set_timeout(ann, path, 100).status() == 204
    expect_findings(bo, trace, timed_out)
    power_loss()
    start([])
    expect bo.get(path).int_at("timeout_ms") == 100
    expect_findings(bo, trace, timed_out)

    elsewhere = "{investigate(ann)}/traces/a"
    expect ann.put(elsewhere, trace_of(lost_response), :text).status() == 201
    expect_findings(ann, elsewhere, spoiled())

    for _ in 0..2 { expect ann.delete("{path}/timeout").status() == 204 }
    expect bo.get(path).json_at("timeout_ms") == "null"
    expect_findings(bo, trace, spoiled())
  })
}

test "a timeout applies to later uploads" with scenarios {
  with_server(() => {
    Team { ann, bo, path, trace } = team_with_trace(lost_response)
    expect set_timeout(ann, path, 100).status() == 204

    expect bo.put(trace, trace_of(">1@0ms >2@0ms <1@100ms <2@100001us <2@150ms"), :text).status()
      == 200
    report = bo.get("{trace}/report")
    expect outline(report)
      == ["pair 2-4 100000", "timed_out 3", "orphan_response 5 late_for 3", "orphan_response 6"]
    expect report.json_at("totals")
      == `{"pairs":1,"orphan_responses":2,"reused_ids":0,"unanswered":0,`
        + `"timed_out":1,"late_responses":1}`
    expect sheet_rows(bo.get("{trace}/problems.csv"))[1]
      == "orphan_response,2,5,2027-01-07T08:00:00.100001Z,,,3,2027-01-07T08:00:00.000Z,100"

    expect bo.put(trace, trace_of(">5@0ms >5@60ms <5@130ms >6@140ms >6@150ms >8@300ms"), :text)
        .status()
      == 200
    expect outline(bo.get("{trace}/report")) == [
      "pair 3-4 70000 ambiguous",
      "timed_out 2",
      "reused_id 3 open_request 2",
      "timed_out 5",
      "reused_id 6 open_request 5",
      "timed_out 6",
      "unanswered 7",
    ]

    // This one's clock goes back.
    expect bo.put(trace, trace_of(">1@500ms >2@0ms >3@150ms <2@50ms <1@400ms"), :text).status()
      == 200
    expect outline(bo.get("{trace}/report"))
      == ["pair 2-6 null", "timed_out 3", "timed_out 4", "orphan_response 5 late_for 3"]
  })
}

test "anyone on the team may try another timeout, for one answer" with scenarios {
  with_server(() => {
    Team { ann, bo, path, trace } = team_with_trace(lost_response)
    expect_findings(bo, trace, timed_out, "timeout_ms=100")
    expect_findings(bo, trace, spoiled())

    expect set_timeout(ann, path, 100).status() == 204
    expect_findings(bo, trace, spoiled(), "timeout_ms=none")
    for ms in [5_000, 86_400_000] {
      expect_findings(bo, trace, spoiled(ms), "page=1&timeout_ms={ms}")
    }

    expect_findings(bo, trace, timed_out)
    expect bo.get(path).int_at("timeout_ms") == 100

    cy = sign_up("cy")
    for view in views {
      expect cy.get("{trace}/{view}?timeout_ms=100").status() == 404
      for value in [
        "0",
        "soon",
        "",
        "-1",
        "1.5",
        "86400001",
        "null",
        "9".repeat(19),
        "9".repeat(30),
      ] {
        expect bo.get("{trace}/{view}?timeout_ms={value}").status() == 400
      }
    }
  })
}

test "only the lead sets or removes the timeout, which is from 1 ms to a day" with scenarios {
  with_server(() => {
    Team { ann, bo, path, .. } = team_with_trace(lost_response)
    for ms in [1, 86_400_000, 100] {
      expect set_timeout(ann, path, ms).status() == 204 and ann.get(path).int_at("timeout_ms") == ms
    }

    for (client, status) in [(bo, 403), (sign_up("cy"), 404)] {
      for ms in [500, 0] { expect set_timeout(client, path, ms).status() == status }
      expect client.delete("{path}/timeout").status() == status
    }

    for value in ["0", "-1", "86400001", "1.5", `"100"`, "null", "\{}", "true", "1e99"] {
      expect ann.put("{path}/timeout", "\{\"timeout_ms\":{value}}").status() == 400
    }

    for body in ["\{}", "", "500", "null", `{"timeout_ms":500,"other":1}`] {
      expect ann.put("{path}/timeout", body).status() == 400
    }

    expect ann.get(path).int_at("timeout_ms") == 100
  })
}

test "reports that are read while the timeout changes leave nothing stale" with scenarios {
  with_server(() => {
    Team { ann, bo, path, trace } = team_with_trace(lost_response)

    // Two tasks set the timeout, and two read the figures.
    _ = simulate(only: [], () => tasks.map_index(4, i => {
      if i < 2 {
        expect set_timeout(ann, path, [100, 5_000][i]).status() == 204
      } else {
        figures = bo.get("{trace}/latency")
        expect figures.int_at("all.max_us")
          == if figures.json_at("timeout_ms") == "100" { 10_000 } else { 1_010_000 }
      }
    }))

    expect bo.get("{trace}/latency").int_at("timeout_ms") == bo.get(path).int_at("timeout_ms")
    expect set_timeout(ann, path, 100).status() == 204
    expect_findings(bo, trace, timed_out)
    expect set_timeout(ann, path, 5_000).status() == 204
    expect_findings(bo, trace, spoiled(5_000))
    expect ann.delete("{path}/timeout").status() == 204
    expect_findings(bo, trace, spoiled())
  })
}
