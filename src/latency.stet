// Sums up the latencies of a trace's pairs.
import json { Json }
import ./reports { Report }
import ./timeouts { TimeoutMs }

// The mean is rounded down. A percentile is by nearest rank, so it's a latency that was observed.
pub data Figures {
  pairs: Size,
  min_us: Int,
  mean_us: Int,
  p50_us: Int,
  p95_us: Int,
  p99_us: Int,
  max_us: Int,
}

// `all` and `unambiguous` are none if no such pair has a latency. `timed_out` counts the requests
// that the timeout keeps out of the figures.
pub data Summary {
  all: Figures?,
  unambiguous: Figures?,
  pairs_without_latency: Int,
  timeout_ms: TimeoutMs?,
  timed_out: Int,
  since: Moment?,
  until: Moment?,
}

pub Summary is Json { writes_null = true }

pub fn summarize(report: Report) -> Summary {
  claim describes(result.all, report.pairs.filter_map(pair => pair.latency_us))
  claim describes(result.unambiguous, report.pairs.filter_map(pair => if not pair.ambiguous {
    pair.latency_us
  } else {
    none
  }))

  claim result.pairs_without_latency + (result.all?.pairs else 0) == report.pairs.size
  claim result.timeout_ms == report.timeout_ms
  claim result.timed_out == report.problems.count(it => it.kind is :timed_out)
  claim result.since == report.window.since and result.until == report.window.until

  Summary {
    all: figures(report.pairs.filter_map(pair => pair.latency_us)),
    unambiguous: figures(report.pairs.filter_map(pair => if pair.ambiguous {
      none
    } else {
      pair.latency_us
    })),
    pairs_without_latency: report.pairs.count(pair => pair.latency_us is none),
    timeout_ms: report.timeout_ms,
    timed_out: report.problems.count(it => it.kind is :timed_out),
    since: report.window.since,
    until: report.window.until,
  }
}

// Whether each figure meets its definition. The mean is only described for latencies of 0 or more.
spec fn describes(found: Figures?, latencies: [Int]) -> Bool {
  figures = found else return latencies.size == 0
  figures.pairs == latencies.size
    and latencies.has(figures.min_us)
    and latencies.has(figures.max_us)
    and every latency in latencies { figures.min_us <= latency <= figures.max_us }
    and (figures.min_us < 0
      or 0 <= latencies.sum() - figures.mean_us * latencies.size < latencies.size)
    and is_percentile(figures.p50_us, latencies, 50)
    and is_percentile(figures.p95_us, latencies, 95)
    and is_percentile(figures.p99_us, latencies, 99)
}

// Whether `value` is the least one that at least `percent` of the latencies don't exceed.
spec fn is_percentile(value: Int, latencies: [Int], percent: Int) -> Bool {
  latencies.count(it => it < value) * 100
    < percent * latencies.size
    <= latencies.count(it => it <= value) * 100
}

fn figures(take latencies: List<Int>) -> Figures? {
  claim describes(result, old latencies)

  if latencies.is_empty() { return none }

  latencies.sort()
  total = latencies.sum(latency => i128(latency))
  spec unsorted = old latencies
  prove total == unsorted.sum()
  prove if latencies[0] >= 0 { total >= 0 }
  prove unsorted.has(latencies[0]) and unsorted.has(latencies[latencies.size - 1])
  prove every latency in unsorted { latencies[0] <= latency <= latencies[latencies.size - 1] }
  prove every value: Int {
    latencies.count(it => it < value) == unsorted.count(it => it < value)
      and latencies.count(it => it <= value) == unsorted.count(it => it <= value)
  }

  Figures {
    pairs: latencies.size,
    min_us: latencies[0],
    mean_us: Int(total / latencies.size),
    p50_us: percentile(latencies, 50),
    p95_us: percentile(latencies, 95),
    p99_us: percentile(latencies, 99),
    max_us: latencies[latencies.size - 1],
  }
}

fn percentile(ascending: [Int], percent: Int) -> Int {
  require not ascending.is_empty(), 1 <= percent <= 100
  proved require ascending.is_sorted()

  claim is_percentile(result, ascending, percent)

  spec rank = (ascending.size * percent).ceil_div(100)
  spec value = ascending[rank - 1]
  prove ascending.count(it => it < value) < rank
  ascending[(ascending.size * percent).ceil_div(100) - 1]
}
