// A report as it's sent, a page at a time.
import json { Json }
import ./reports { Pair, Problem, Report, Unanswered }
import ./timeouts { TimeoutMs }

const page_size = 5_000

pub type PageNumber = Int where it >= 1

// `orphan_responses` includes the `late_responses`.
pub data Totals {
  pairs: Size,
  orphan_responses: Int,
  reused_ids: Int,
  unanswered: Size,
  timed_out: Int,
  late_responses: Int,
}

// Part of each of a report's lists. `totals` counts all of its pages.
pub data Page {
  page: Int,
  pages: Int,
  timeout_ms: TimeoutMs?,
  since: Moment?,
  until: Moment?,
  totals: Totals,
  pairs: List<Pair>,
  problems: List<Problem>,
  unanswered: List<Unanswered>,
}

pub Page is Json { writes_null = true }

// Returns none past the last page. An empty report has one page.
pub fn page_of(report: Report, number: PageNumber, size: Int = page_size) -> Page? {
  require size >= 1

  // There's a page for as long as any list has something left to show, and `pages` counts them.
  claim (result is not none) == has_page(report, number, size)
  claim if result is some(page) {
    page.page == number
      and has_page(report, page.pages, size)
      and not has_page(report, page.pages + 1, size)
  }

  claim if result is some(page) {
    page.totals.pairs == report.pairs.size
      and page.totals.orphan_responses == report.problems.count(it => it.kind is :orphan_response)
      and page.totals.reused_ids == report.problems.count(it => it.kind is :reused_id)
      and page.totals.unanswered == report.unanswered.size
      and page.totals.timed_out == report.problems.count(it => it.kind is :timed_out)
      and page.totals.late_responses == report.problems.count(it => it.late_for is not none)
      and page.timeout_ms == report.timeout_ms
      and page.since == report.window.since
      and page.until == report.window.until
  }

  claim if result is some(page) {
    page.pairs == share(report.pairs, number, size)
      and page.problems == share(report.problems, number, size)
      and page.unanswered == share(report.unanswered, number, size)
  }

  longest = max(report.pairs.size, max(report.problems.size, report.unanswered.size))
  pages = max(longest.ceil_div(size), 1)
  if number > pages { return none }

  skipped = (number - 1) * size
  Page {
    page: number,
    pages,
    timeout_ms: report.timeout_ms,
    since: report.window.since,
    until: report.window.until,
    totals: Totals {
      pairs: report.pairs.size,
      orphan_responses: report.problems.count(it => it.kind is :orphan_response),
      reused_ids: report.problems.count(it => it.kind is :reused_id),
      unanswered: report.unanswered.size,
      timed_out: report.problems.count(it => it.kind is :timed_out),
      late_responses: report.problems.count(it => it.late_for is not none),
    },
    pairs: part_of(report.pairs, skipped, size),
    problems: part_of(report.problems, skipped, size),
    unanswered: part_of(report.unanswered, skipped, size),
  }
}

spec fn has_page(report: Report, number: Int, size: Int) -> Bool {
  skipped = (number - 1) * size
  number == 1
    or (number > 1
      and skipped < max(report.pairs.size, max(report.problems.size, report.unanswered.size)))
}

// The items that belong on a page. Each page starts where the one before it ended.
spec fn share<T: Exact>(items: [T], number: Int, size: Int) -> [T] {
  if number < 1 or size < 1 { return [] }
  items[min((number - 1) * size, items.size)..min(number * size, items.size)]
}

// A short list has ended before the report's later pages.
fn part_of<T: Copy + Owned>(items: [T], skipped: Int, size: Int) -> List<T> {
  if skipped >= items.size { [] } else { copy items[skipped..].first_items(size) }
}
