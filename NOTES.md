# Notes

## Open questions about the spec
- **Which request does a response answer when several with its ID are open?** The oldest. A request
  that reuses an ID is flagged, but it is open like any other, so a second response answers it and
  is no orphan. Nothing times out, so after one lost response, every later request with that ID is
  flagged, and is paired with the response of the one after it. The report marks such pairs as
  `ambiguous`, and the latency figures are given with and without them. So if ID 7 is used once a
  minute and answered in 10 ms, one lost response makes every later latency 60.01 s, and puts every
  later request on the vendor's sheet. Answering the newest would give 10 ms there, and a timeout
  would stop the flags too, but the spec gives none.
- **Is "before in the trace" by line or by timestamp?** By line. If a response has an earlier
  timestamp than its request, they are still a pair, but one with no latency.
- **What does a trace look like?** The spec gives no format, so it is CSV, as README.md describes.
  A quoted cell may span lines. So if a stray quote opens a cell, and another ends a later line's,
  the messages between them are taken for that cell's text, with no warning, and their responses
  show as orphans. Refusing line breaks in cells would catch that, but also refuse longer notes.
- **Who is on a team?** Whoever starts an investigation is its lead, and adds the others by name.
- **Should joining a team need consent?** It doesn't, so a stranger can fill a member's list with
  investigations, and add them again when they leave.
- **Whose allowance do traces use?** The lead's, across all of their investigations. So one teammate
  can use it up for the others, and can tell from a refused upload that the lead is at a limit.
- **May a name be an email address?** No: sign-up refuses an `@` after the first character. Nothing
  here confirms an address, so a stranger could take a colleague's and be added in their place. An
  older account with such a name still works, but can't be added to a team.

## Rules that must always hold
1. A response answers at most one request, and a request is answered at most once.
2. A matched request has its response's ID, and comes before it in the trace.
3. A response is an orphan exactly when no request with its ID is open at that moment.
4. A request is flagged as a reuse exactly when an earlier one with its ID is still unanswered.
5. A latency is the time from a request to its response, and is never negative.
6. A report is always of the trace as it is now, and an upload that was acknowledged isn't lost.
7. Only an investigation's team can see or change its traces.
8. A stored trace's messages stay as they were uploaded, and a removed one's are removed too.
9. A report leaves out no message, and its totals count the whole trace.
10. A change edits at most 100 investigations, so closing an account finishes however many teams
    the member is on.

## Other rules
- IDs are compared as text, so `7` and `07` differ, as do `a` and `A`. Spaces around a cell are
  ignored, and so is the case of a direction or a column's name. A file may have 1,000 columns.
- Other columns may share a name, but a file that has one of the three twice is refused.
- Empty lines are skipped, but a line of just spaces or commas is a bad one. A no-break space counts
  as part of an ID.
- A leap second is read as the second after it.
- A file with only a header is a trace with an empty report.
- A request that's still open when the trace ends isn't a problem message, so it's not on the sheet.
- A pair with no latency is left out of the figures, and counted as `pairs_without_latency`.
- The mean is rounded down, and percentiles are by nearest rank.
- The sheet puts a `'` before an ID that a spreadsheet might run or convert, such as `=A1` or `007`.
- Uploading to a name that's in use replaces that trace, and the last upload wins. An upload
  ignores an `idempotency-key`.
- Anyone may sign up. A lead can't leave or hand over.
- When a lead closes their account, their investigations are deleted for the whole team, in
  the background. What a teammate uploaded stays when they leave.
- A member leads at most 1,000 investigations, each with at most 100 teammates. Their traces count
  against the lead, who may have 5,000 of them and 1 GiB in all.
- A title or a trace's name has 1 to 200 characters. A name can't be `.` or `..`, or have a slash
  or a control character.
