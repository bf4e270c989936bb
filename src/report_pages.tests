import ./reports { report_on, report_within }
import ./samples { SampleId, Step, between, each_timeout, messages_of, scripted }

test "a report has the pairs, the problems and the requests that were left open" {
  report = report_on(scripted(">a@1000us >a@2000us <b@3000us <a@3250us"), none)
  expect json.encode(page_of(report, 1) else panic("there's always a first page"))
    == [
      `{"page":1,"pages":1,"timeout_ms":null,"since":null,"until":null,`,
      `"totals":{"pairs":1,"orphan_responses":1,"reused_ids":1,"unanswered":1,`,
      `"timed_out":0,"late_responses":0},`,
      `"pairs":[{"transaction_id":"a",`,
      `"request":{"line":2,"timestamp":"1970-01-01T00:00:00.001Z"},`,
      `"response":{"line":5,"timestamp":"1970-01-01T00:00:00.003250Z"},`,
      `"latency_us":2250,"ambiguous":true}],`,
      `"problems":[{"kind":"reused_id","transaction_id":"a",`,
      `"message":{"line":3,"timestamp":"1970-01-01T00:00:00.002Z"},`,
      `"open_request":{"line":2,"timestamp":"1970-01-01T00:00:00.001Z"},"late_for":null},`,
      `{"kind":"orphan_response","transaction_id":"b",`,
      `"message":{"line":4,"timestamp":"1970-01-01T00:00:00.003Z"},"open_request":null,`,
      `"late_for":null}],`,
      `"unanswered":[{"transaction_id":"a",`,
      `"request":{"line":3,"timestamp":"1970-01-01T00:00:00.002Z"}}]}`,
    ].join("")
}

test "the pages add up to the whole report" (steps: List<Step>) {
  (report, size) = (report_on(messages_of(steps), each_timeout()), each(1, 3))
  var joined = Report { timeout_ms: report.timeout_ms }, number = 1
  while page_of(report, number, size) is some(page) {
    longest = max(page.pairs.size, max(page.problems.size, page.unanswered.size))
    expect longest <= size and (longest > 0 or steps.is_empty())
    expect (number == page.pages) == (page_of(report, number + 1, size) is none)
    joined.pairs += page.pairs
    joined.problems += page.problems
    joined.unanswered += page.unanswered
    number += 1
  }

  expect number > 1 and joined == report
  expect page_of(report, Int.max_value(), size) is none
}

test "every page has the whole report's totals, each from its own list" {
  report = report_on(scripted("<c <c >a <a >b >b >b >b >b <b <b >b"), none)
  page = page_of(report, each(1..=4), 2) else panic("seven problems fill four pages")
  expect page.totals == Totals {
    pairs: 3,
    orphan_responses: 2,
    reused_ids: 5,
    unanswered: 4,
    timed_out: 0,
    late_responses: 0,
  }
}

test "every page shows the timeout, and counts a late response as an orphan too" {
  report = report_on(scripted(">a >b >b >c <a@1001us <a@1001us <b@1001us >c@1001us"), 1)
  page = page_of(report, each(1..=4), 2) else panic("eight problems fill four pages")
  expect page.timeout_ms == 1
  expect page.totals == Totals {
    pairs: 0,
    orphan_responses: 3,
    reused_ids: 1,
    unanswered: 1,
    timed_out: 4,
    late_responses: 2,
  }
}

test "every page shows the window, and the totals count just what's in it" {
  window = between(10, 20)
  messages = scripted(">a <a >b <c <c@10us <c@11us >a@12us >a@13us <a@14us <c@20us >b@20us")
  page = page_of(report_within(messages, none, window), each(1, 2), 2)
    else panic("three problems fill two pages")
  expect page.pages == 2 and page.since == window.since and page.until == window.until
  expect page.totals == Totals {
    pairs: 1,
    orphan_responses: 2,
    reused_ids: 1,
    unanswered: 1,
    timed_out: 0,
    late_responses: 0,
  }
}

test "the totals agree with a count of the open requests" (steps: List<Step>) {
  var totals = Totals {
    pairs: 0,
    orphan_responses: 0,
    reused_ids: 0,
    unanswered: 0,
    timed_out: 0,
    late_responses: 0,
  }

  var open = Map<SampleId, Size>()
  for step in steps {
    edit waiting = open.get_or_insert(step.id, 0)
    if step.direction is :request {
      if waiting > 0 { totals.reused_ids += 1 }
      waiting += 1
    } else if waiting > 0 {
      totals.pairs += 1
      waiting -= 1
    } else {
      totals.orphan_responses += 1
    }
  }

  totals.unanswered = open.values().sum()
  expect page_of(report_on(messages_of(steps), none), 1, 2)?.totals == totals
}
