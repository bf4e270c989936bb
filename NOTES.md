# Notes

## Open questions about the spec
None.

## Rules that must always hold
1. A response answers at most one request, and a request is answered at most once.
2. A matched request has its response's ID, and comes before it in the trace.
3. A response is an orphan exactly when no request with its ID is open at that moment.
4. A request is flagged as a reuse exactly when an earlier one with its ID is still open, which is
   to say neither answered nor timed out.
5. A latency is the time from a request to its response, and is never negative.
6. A report is always of the trace as it is now, and an upload that was acknowledged isn't lost.
7. Only an investigation's team can see or change its traces.
8. A stored trace's messages stay as they were uploaded, and a removed one's are removed too.
9. A narrowed report has exactly those of the whole report's entries that have their message in the
   window (either one, for a pair), the pairs that waited through all of it, and the timed-out
   requests from before it whose time ran out at or after `since`. Its totals count all of its
   pages. With no window, that's the whole trace.
10. A change edits at most 100 investigations, so closing an account finishes however many teams
    the member is on.
11. Every request is exactly one of paired, timed out or unanswered, and no pair's latency is over
    the timeout.
12. An open request times out exactly at the first later line, of any ID or direction, whose
    timestamp is more than the timeout after its own. That's before that line is matched, and is
    for good. The trace's end times nothing out.
13. A report, its figures and its sheet always go by the timeout asked for, or else the one saved
    now. Only the lead changes the saved one.
14. A report, its figures and its sheet always go by the window asked for, which is never saved.
15. A window only chooses among the whole trace's entries, so rules 1 to 5, 11 and 12 go by the
    whole trace. One that takes in the whole trace changes nothing but `since` and `until`.
16. Closing an account always needs its password, which is checked before anything else.
17. Closing an account never deletes an investigation that has a teammate, even one added at the
    same moment.
18. An upload with a condition is stored only if that condition is true at the moment when it's
    stored. A 412 changes nothing, and uses none of the lead's allowance.
19. A download sends that trace's own upload, only to its team, and reads no other trace's file. It
    takes the same time whatever else is stored, and whatever dates the stored files have.
20. The service uses only the library parts that it's given, and only as they're documented. It
    doesn't rely on how they lay out their files on disk.

## Other rules
- "Before" and "later" go by line. If a response has an earlier timestamp than its request, they
  are still a pair, but one with no latency.
- A request that reuses an ID is open like any other, so a second response answers it.
- Flags and `ambiguous` marks from while a request was open stay after it times out.
- One timestamp far in the future times out every request that's open at its line.
- An orphan is late if the previous message with its ID is a request. So if two requests with one
  ID time out, the first response after them is late for the second, and the next isn't late.
- `?timeout_ms=` takes just digits or `none`, so an empty value gets 400. Someone who may not set
  the timeout gets 403 or 404, even if what they sent is bad too.
- A pair whose clock went back is in a window only if one of its messages is. A problem doesn't go
  by its `open_request`, its `late_for` or the line that timed it out.
- `since` and `until` are cut to the microsecond before they're compared. Spaces around one get 400.
  A bad window gets 400 even for an outsider, as a bad `?page=` or `?timeout_ms=` does.
- IDs are compared as text, so `7` and `07` differ, as do `a` and `A`. Spaces around a cell are
  ignored, and so is the case of a direction or a column's name. A file may have 1,000 columns.
- Other columns may share a name, but a file that has one of the three twice is refused.
- Empty lines are skipped, but a line of just spaces or commas is a bad one. A no-break space counts
  as part of an ID.
- A leap second is read as the second after it.
- A file with only a header is a trace with an empty report.
- A request that's still open when the trace ends isn't a problem message, so it's not on the sheet.
- A pair with no latency is left out of the figures, and counted as `pairs_without_latency`.
- The mean is rounded down, and percentiles are by nearest rank.
- The sheet puts a `'` before an ID that a spreadsheet might run or convert, such as `=A1` or `007`.
- An upload ignores an `idempotency-key`. Each has a new tag, even if its bytes are the same.
- A false condition gets 412, even if the file is bad or the lead's allowance is used up. So does an
  `If-Match` or `If-None-Match` that's empty, can't be read or is over 2 KB.
- An upload ignores `If-Unmodified-Since`, except that with `If-None-Match` it gets 412 if the name
  is unused or the date can't be read.
- A download sends a range only if its `If-Range` has the download's own `ETag`.
- Anyone may sign up, but not with an `@` after a name's first character, since nothing here
  confirms an email address. An older account with such a name works, but can't be added to a team.
- A lead adds teammates by name, without their consent. A lead can't leave or hand over.
- When a member closes their account, the investigations that they lead alone are deleted in the
  background. What a teammate uploaded stays when they leave.
- A teammate who has closed their own account doesn't stop their lead's closing.
- If an earlier release closed a lead's account and hadn't yet deleted their team's investigation,
  the team keeps it, with no lead.
- A member leads at most 1,000 investigations, each with at most 100 teammates. Their traces count
  against the lead, who may have 5,000 of them and 1 GiB in all, so one teammate can use that up.
- A title or a trace's name has 1 to 200 characters. A name can't be `.` or `..`, or have a slash
  or a control character.
