import ./samples { between, scripted }

fn summary_of(script: Str) -> Summary { summarize(reports.report_on(scripted(script), none)) }

test "a trace with no pairs has no figures" {
  expect json.encode(summary_of(each("", "<a >a")))
    == `{"all":null,"unambiguous":null,"pairs_without_latency":0,"timeout_ms":null,"timed_out":0,`
      + `"since":null,"until":null}`
}

test "the figures of 200 latencies" {
  expect figures(List.filled_by(200, i => 200 - i)) == Figures {
    pairs: 200,
    min_us: 1,
    mean_us: 100,
    p50_us: 100,
    p95_us: 190,
    p99_us: 198,
    max_us: 200,
  }
}

test "a lost response doesn't spoil the unambiguous figures" {
  summary = summary_of(">a@0us >b@10us <b@30us >a@5000us <a@5020us")
  expect summary.all is some(Figures { pairs: 2, min_us: 20, max_us: 5020, .. })
  expect summary.unambiguous is some(Figures { pairs: 1, min_us: 20, max_us: 20, .. })
}

test "with a timeout, a lost response spoils no figure, and is counted" {
  summary = summarize(
    reports.report_on(scripted(">a@0us >b@10us <b@30us >a@5000us <a@5020us >c@5030us"), 2)
  )
  expect summary.all is some(Figures { pairs: 2, max_us: 20, .. })
  expect summary.unambiguous == summary.all
  expect summary.timeout_ms == 2 and summary.timed_out == 1
}

test "the figures and counts are of the window, which they show" {
  messages = scripted(
    ">c >a@9us <a@1us >a@10us <a@90us >b@2ms >a@2010us <a@2030us >a@2050us <a@2040us >c@4ms"
  )
  summary = summarize(reports.report_within(messages, 1, between(2_000, none)))
  expect summary.all is some(Figures { pairs: 1, max_us: 20, .. })
  expect summary.pairs_without_latency == 1 and summary.timed_out == 1
  expect json.encode(summary).ends_with(`"since":"1970-01-01T00:00:00.002Z","until":null}`)
}

test "a pair whose clock went back is counted apart" {
  summary = summary_of(">a@9us <a@1us >a@1us <a@4us")
  expect summary.pairs_without_latency == 1
  expect summary.all is some(Figures { pairs: 1, min_us: 3, mean_us: 3, .. })
}

test "the mean of many huge latencies doesn't overflow" {
  ten_thousand_years = 315_569_519_999_999_999
  expect figures(List.filled(1_000, ten_thousand_years))?.mean_us == ten_thousand_years
}

test "each figure meets its definition" (first: u32, rest: List<u32>) {
  latencies = rest.map(it => Int(it)) + [Int(first)]
  found = figures(latencies) else panic("there's a latency")
  expect found.pairs == latencies.size
  expect found.min_us == latencies.min() and found.max_us == latencies.max()
  expect 0 <= latencies.sum() - found.mean_us * latencies.size < latencies.size

  // A percentile is the least latency that at least that share of them don't exceed.
  for (percent, value) in [(50, found.p50_us), (95, found.p95_us), (99, found.p99_us)] {
    expect latencies.count(it => it <= value) * 100 >= percent * latencies.size
    expect latencies.count(it => it < value) * 100 < percent * latencies.size
  }
}
