// Sums up the latencies of a trace's pairs.
import json { Json }
import ./reports { Pair }

// The mean is rounded down. A percentile is by nearest rank, so it's a latency that was observed.
pub data Figures {
  pairs: Size,
  min_us: Int,
  mean_us: Int,
  p50_us: Int,
  p95_us: Int,
  p99_us: Int,
  max_us: Int,
}

// `all` and `unambiguous` are none if no such pair has a latency.
pub data Summary { all: Figures?, unambiguous: Figures?, pairs_without_latency: Int }
pub Summary is Json { writes_null = true }

pub fn summarize(pairs: [Pair]) -> Summary {
  Summary {
    all: figures(pairs.filter_map(pair => pair.latency_us)),
    unambiguous: figures(pairs.filter_map(pair => if pair.ambiguous {
      none
    } else {
      pair.latency_us
    })),
    pairs_without_latency: pairs.count(pair => pair.latency_us is none),
  }
}

fn figures(take latencies: List<Int>) -> Figures? {
  if latencies.is_empty() { return none }

  latencies.sort()
  total = latencies.sum(latency => i128(latency))
  Figures {
    pairs: latencies.size,
    min_us: latencies[0],
    mean_us: Int(total / latencies.size),
    p50_us: percentile(latencies, 50),
    p95_us: percentile(latencies, 95),
    p99_us: percentile(latencies, 99),
    max_us: latencies[latencies.size - 1],
  }
}

fn percentile(ascending: [Int], percent: Int) -> Int {
  require not ascending.is_empty(), 1 <= percent <= 100

  ascending[(ascending.size * percent).ceil_div(100) - 1]
}
