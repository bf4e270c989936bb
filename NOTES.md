# Notes

## Open questions about the spec
- **Which request does a response answer when several with its ID are open?** The oldest. A request
  that reuses an ID is flagged, but it is open like any other, so a second response answers it and
  is no orphan. Nothing times out, so after one lost response, every later request with that ID is
  flagged, and is paired with the response of the one after it. The report marks such pairs as
  `ambiguous`, and the latency figures are given with and without them.
- **Is "before in the trace" by line or by timestamp?** By line. If a response has an earlier
  timestamp than its request, they are still a pair, but one with no latency.
- **What does a trace look like?** The spec gives no format, so it is CSV, as README.md describes.
- **Who is on a team?** Whoever starts an investigation is its lead, and adds the others by name.

## Rules that must always hold
1. A response answers at most one request, and a request is answered at most once.
2. A matched request has its response's ID, and comes before it in the trace.
3. A response is an orphan exactly when no request with its ID is open at that moment.
4. A request is flagged as a reuse exactly when an earlier one with its ID is still unanswered.
5. A latency is the time from a request to its response, and is never negative.
6. A report is always of the trace as it is now, and an upload that was acknowledged isn't lost.
7. Only an investigation's team can see or change its traces.
