// Narrowing an answer with `since` and `until`.
import tasks
import server/scenarios { checkpoint }
import ./helpers {
  Findings, Team, expect_findings, incident, one_pair, outline, set_timeout, sheet_rows, sign_up,
  stall, team_with_trace, views, with_server,
}

const one_second = "since=2027-01-07T08:00:01Z&until=2027-01-07T08:00:02Z"

// What's found in `incident`, in the window `one_second` with no timeout.
const in_one_second = Findings {
  since: "2027-01-07T08:00:01.000Z",
  until: "2027-01-07T08:00:02.000Z",
  entries: ["pair 5-6 50000", "pair 4-7 400000", "orphan_response 8"],
  min_mean_max_us: [50_000, 225_000, 400_000],
  rows: ["orphan_response,9,8,2027-01-07T08:00:01.500Z,,,,,"],
}

// The same under a timeout of 200 ms.
const timed_out_in_one_second = Findings {
  ..in_one_second,
  timeout_ms: 200,
  entries: ["pair 5-6 50000", "timed_out 4", "orphan_response 7 late_for 4", "orphan_response 8"],
  min_mean_max_us: [50_000, 50_000, 50_000],
  rows: [
    "timed_out,2,4,2027-01-07T08:00:01.000Z,,,,,200",
    "orphan_response,2,7,2027-01-07T08:00:01.400Z,,,4,2027-01-07T08:00:01.000Z,200",
    "orphan_response,9,8,2027-01-07T08:00:01.500Z,,,,,200",
  ],
}

test "anyone on the team may narrow one answer to a window, or to one end of it" with scenarios {
  with_server(() => {
    Team { bo, trace, .. } = team_with_trace(incident)
    expect_findings(bo, trace, in_one_second, one_second)

    late = bo.get("{trace}/report?since=2027-01-07T08:00:02Z")
    expect outline(late) == ["pair 9-10 20000", "unanswered 11"] and late.json_at("until") == "null"
    early = bo.get("{trace}/report?until=2027-01-07T08:00:01Z")
    expect outline(early) == ["pair 2-3 10000"] and early.json_at("since") == "null"

    whole = bo.get("{trace}/report")
    expect ["pairs", "orphan_responses", "unanswered"].map(it => whole.int_at("totals.{it}"))
      == [4, 1, 1]
    expect whole.json_at("since") == "null" and whole.json_at("until") == "null"
    expect_findings(bo, trace, in_one_second, one_second)
  })
}

test "a window that takes in the whole trace changes only `since` and `until`" with scenarios {
  with_server(() => {
    Team { bo, trace, .. } = team_with_trace(incident)
    for view in views {
      url = "{trace}/{view}"
      narrowed = bo.get("{url}?since=2027-01-07T08:00:00Z&until=2027-01-07T08:00:03Z")
      expect narrowed.status() == 200
      expect narrowed.body == bo.get(url).body.replace(
        `"since":null,"until":null`,
        `"since":"2027-01-07T08:00:00.000Z","until":"2027-01-07T08:00:03.000Z"`,
      )
    }
  })
}

test "a window works with a timeout that's tried or saved" with scenarios {
  with_server(() => {
    Team { ann, bo, path, trace } = team_with_trace(incident)
    expect_findings(bo, trace, timed_out_in_one_second, "{one_second}&timeout_ms=200")
    expect set_timeout(ann, path, 200).status() == 204
    expect_findings(bo, trace, timed_out_in_one_second, one_second)
    expect_findings(bo, trace, in_one_second, "{one_second}&timeout_ms=none")
    expect ann.delete("{path}/timeout").status() == 204
    expect_findings(bo, trace, in_one_second, one_second)
  })
}

test "a window's times are read as a trace's are, to the microsecond" with scenarios {
  with_server(() => {
    Team { bo, trace, .. } = team_with_trace(incident)
    for since in [
      "2027-01-07T09:00:01%2B01:00",
      "2027-01-07%2008:00:01z",
      "2027-01-07T08:00:01.0000009Z",
    ] {
      expect_findings(bo, trace, in_one_second, "since={since}&until=2027-01-07T08:00:02Z")
    }

    // Windows that are a microsecond apart don't share an entry in the cache.
    for (since, until, entries) in [
      ("5", "500001", 1),
      ("500001", "500002", 0),
      ("499999", "5", 0),
      ("499999", "500001", 1),
    ] {
      query = "since=2027-01-07T08:00:01.{since}Z&until=2027-01-07T08:00:01.{until}Z"
      expect outline(bo.get("{trace}/report?{query}")) == List.filled(entries, "orphan_response 8")
    }

    widest = "since=0000-01-01T00:00:00Z&until=9999-12-31T23:59:59.999999Z"
    expect bo.get("{trace}/latency?{widest}").int_at("all.pairs") == 4
  })
}

test "a window with nothing in it gives one empty page, no figures and no rows" with scenarios {
  with_server(() => {
    Team { bo, trace, .. } = team_with_trace(incident)
    query = "since=2027-01-07T08:00:03Z"
    report = bo.get("{trace}/report?{query}")
    expect outline(report).is_empty() and report.int_at("pages") == 1
    expect report.json_at("totals")
      == `{"pairs":0,"orphan_responses":0,"reused_ids":0,"unanswered":0,`
        + `"timed_out":0,"late_responses":0}`
    expect bo.get("{trace}/report?{query}&page=2").status() == 404

    figures = bo.get("{trace}/latency?{query}")
    expect figures.json_at("all") == "null" and figures.json_at("unambiguous") == "null"
    expect bo.get("{trace}/problems.csv?{query}").body.lines()
      == bo.get("{trace}/problems.csv").body.lines()[..1]
  })
}

test "a bad window is refused, and so is an outsider with a good one" with scenarios {
  with_server(() => {
    Team { bo, trace, .. } = team_with_trace(incident)
    cy = sign_up("cy")
    for view in views {
      url = "{trace}/{view}"
      expect bo.get("{url}?{one_second}").status() == 200
      expect cy.get("{url}?{one_second}").status() == 404
      for query in [
        "since=",
        "until=",
        "until=noon",
        "since=2027-01-07",
        "since=2027-01-07T08:00:01",
        "since=2027-01-07T09:00:01+01:00",
        "since=%202027-01-07T08:00:01Z",
        "until=%2B012027-01-07T08:00:01Z",
        "since=2027-01-07T08:00:01Z&until=2027-01-07T08:00:01Z",
        "since=2027-01-07T08:00:01Z&until=2027-01-07T09:00:01%2B01:00",
        "since=2027-01-07T08:00:01.0000001Z&until=2027-01-07T08:00:01.0000009Z",
        "since=2027-01-07T08:00:02Z&until=2027-01-07T08:00:01Z",
      ] {
        expect [bo, cy].all(client => client.get("{url}?{query}").status() == 400)
      }

      expect bo.get("{url}?since=2027-01-07T08:00:02Z&until=2027-01-07T08:00:01Z")
          .text_at("message")
        == "it must have a since that's before its until"
    }
  })
}

test "a window goes by each message's own time, even if the clock goes back" with scenarios {
  with_server(() => {
    Team { bo, trace, .. } =
      team_with_trace(">1@1000ms <1@1010ms >2@0ms <2@30ms >3@1200ms <3@1220ms")
    expect outline(bo.get("{trace}/report?{one_second}")) == ["pair 2-3 10000", "pair 6-7 20000"]
  })
}

test "a window's edges make no orphan, and leave no request unanswered" with scenarios {
  with_server(() => {
    Team { bo, trace, .. } =
      team_with_trace(">1@0ms >2@900ms <2@1100ms >3@1900ms <3@2300ms <1@3000ms")
    expect outline(bo.get("{trace}/report?{one_second}"))
      == ["pair 3-4 200000", "pair 5-6 400000", "pair 2-7 3000000"]
    expect bo.get("{trace}/latency?{one_second}").int_at("all.mean_us") == 1_200_000
    expect sheet_rows(bo.get("{trace}/problems.csv?{one_second}")).is_empty()
  })
}

test "a window shows a call that waited through all of it" with scenarios {
  with_server(() => {
    Team { bo, trace, .. } = team_with_trace(stall)
    report = bo.get("{trace}/report?{one_second}")
    expect outline(report) == ["pair 3-4 10000", "pair 2-5 1200000"]
    expect report.int_at("totals.pairs") == 2

    figures = bo.get("{trace}/latency?{one_second}")
    expect ["pairs", "min_us", "mean_us", "max_us"].map(field => figures.int_at("all.{field}"))
      == [2, 10_000, 605_000, 1_200_000]

    for query in ["until=2027-01-07T08:00:00.900Z", "since=2027-01-07T08:00:02.101Z"] {
      expect outline(bo.get("{trace}/report?{query}")).is_empty()
    }
  })
}

test "a window leaves out calls on one side of it, backward ones and earlier unanswered ones"
    with scenarios {
  with_server(() => {
    Team { bo, trace, .. } = team_with_trace(
      ">1@0ms >2@500ms <1@999ms <2@2000ms >3@2000ms <3@2010ms >4@2500ms <4@400ms >5@600ms"
    )
    expect outline(bo.get("{trace}/report?{one_second}")) == ["pair 3-5 1500000"]
    expect bo.get("{trace}/latency?{one_second}").int_at("pairs_without_latency") == 0
  })
}

test "a window shows a request whose time ran out in it" with scenarios {
  with_server(() => {
    Team { ann, bo, path, trace } =
      team_with_trace(">1@799ms >2@800ms >2@900ms >3@1200ms <3@1210ms")
    for (query, is_saved) in [
      ("{one_second}&timeout_ms=200", false),
      ("since=2027-01-07T08:00:01Z&timeout_ms=200", false),
      (one_second, true),
    ] {
      if is_saved { expect set_timeout(ann, path, 200).status() == 204 }
      report = bo.get("{trace}/report?{query}")
      expect outline(report) == ["pair 5-6 10000", "timed_out 3", "timed_out 4"]
      expect ["pairs", "timed_out", "reused_ids"].map(it => report.int_at("totals.{it}"))
        == [1, 2, 0]
      expect bo.get("{trace}/latency?{query}").int_at("timed_out") == 2
      expect sheet_rows(bo.get("{trace}/problems.csv?{query}")) == [
        "timed_out,2,3,2027-01-07T08:00:00.800Z,,,,,200",
        "timed_out,2,4,2027-01-07T08:00:00.900Z,,,,,200",
      ]
    }
  })
}

test "a window shows a request whose time ran out at its end, but not the late response"
    with scenarios {
  with_server(() => {
    Team { bo, trace, .. } = team_with_trace(stall)
    report = bo.get("{trace}/report?{one_second}&timeout_ms=1100")
    expect outline(report) == ["pair 3-4 10000", "timed_out 2"]
    expect ["orphan_responses", "late_responses"].all(it => report.int_at("totals.{it}") == 0)
  })
}

test "a window's pages have just its own entries" with scenarios {
  set_time_limit(2m)
  with_server(() => {
    Team { bo, trace, .. } = team_with_trace(List.filled_by(12_000, ms => "<1@{ms}ms").join(" "))
    query = "since=2027-01-07T08:00:01Z&until=2027-01-07T08:00:07Z"
    first = bo.get("{trace}/report?{query}")
    expect first.int_at("totals.orphan_responses") == 6_000 and first.int_at("pages") == 2
    expect first.int_at("problems.0.message.line") == 1_002

    second = bo.get("{trace}/report?{query}&page=2")
    expect second.int_at("problems.size") == 1_000
    expect second.int_at("problems.0.message.line") == 6_002
    expect sheet_rows(bo.get("{trace}/problems.csv?{query}")).size == 6_000
  })
}

test "teammates who ask for different windows at once each get their own" with scenarios {
  with_server(() => {
    Team { ann, bo, trace, .. } = team_with_trace(incident)
    asked: List<(Text, Int)> = [
      ("", 4),
      (one_second, 2),
      ("since=2027-01-07T08:00:01Z", 3),
      (one_second, 2),
    ]

    _ = simulate(only: [], () => tasks.map_index(asked.size, i => {
      (client, (query, pairs)) = (if i < 2 { ann } else { bo }, asked[i])
      expect client.get("{trace}/latency?{query}").int_at("all.pairs") == pairs
    }))

    // Each is now in the cache, until the trace is replaced.
    later = checkpoint()
    expect bo.get("{trace}/latency?{one_second}").int_at("all.pairs") == 2
    expect not later.was_logged("match trace")
    expect ann.put(trace, one_pair("7", 1), :text).status() == 200
    expect bo.get("{trace}/latency?{one_second}").int_at("all.pairs") == 1
  })
}
