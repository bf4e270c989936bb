# Notes

## Open questions about the spec
None.

## Rules that must always hold
1. Every request is exactly one of paired, timed out or unanswered, and every response is either
   paired or an orphan. No message is in two pairs.
2. A pair's request has its response's ID, and is on an earlier line. Its latency is the time
   between the two, and is never negative or over the timeout.
3. A request is open until it's answered or times out. A response is an orphan exactly when no
   request with its ID is open, and a request is flagged as a reuse exactly when an earlier one is.
4. An open request times out exactly at the first later line, of any ID or direction, whose
   timestamp is more than the timeout after its own, however far ahead that is. That's before that
   line is matched, and is for good. The trace's end times nothing out.
5. A report, its figures and its sheet are always of the trace as it is now. They go by the timeout
   asked for, or else the one saved now.
6. They also go by the window asked for, which is never saved. A window only chooses among the whole
   trace's entries, so rules 1 to 4 go by the whole trace. It keeps exactly those that have their
   message in it (either one, for a pair), the pairs that waited through all of it, and the
   timed-out requests from before it whose time ran out at or after `since`. The totals count all
   that it keeps, on every page.
7. Only an investigation's team can see, download or change its traces, and only its lead changes
   its timeout.
8. An upload that was acknowledged isn't lost. Its messages stay as they were uploaded until the
   trace is removed, and then they are removed too.
9. An upload with a condition is stored only if that condition is true at the moment when it's
   stored. A 412 changes nothing, and uses none of the lead's allowance.
10. A download sends that trace's own upload, and reads no other trace's file. It takes the same
    time whatever else is stored, and whatever dates the stored files have.
11. Closing an account always needs its password, which is checked before anything else. It never
    deletes an investigation that has a teammate, even one added at the same moment.
12. A change edits at most 100 investigations, so closing an account finishes however many teams
    the member is on.
13. The service uses only the library parts that it's given, and only as they're documented. It
    doesn't rely on how they lay out their files on disk.

## Other rules
### Reading a trace
- IDs are compared as text, so `7` and `07` differ, as do `a` and `A`.
- Spaces around a cell are ignored, but a no-break space counts as part of an ID. The case of a
  direction or a column's name is ignored.
- A file may have 1,000 columns. Other columns may share a name, but a file that has one of the
  three twice is refused.
- Empty lines are skipped, but a line of just spaces or commas is a bad one. A file with only a
  header is a trace with an empty report.
- A leap second is read as the second after it.

### Reports, figures and sheets
- Flags and `ambiguous` marks from while a request was open stay after it times out.
- A response with an earlier timestamp than its request still makes a pair, but one with no latency.
  That's left out of the figures, and counted as `pairs_without_latency`. It's in a window only if
  one of its messages is.
- The mean is rounded down, and percentiles are by nearest rank.
- `?timeout_ms=` takes just digits or `none`, so an empty value gets 400.
- `since` and `until` are cut to the microsecond before they're compared. Spaces around one get 400.
- A bad timeout, window or page in the query gets 400, even for an outsider.
- The sheet puts a `'` where a spreadsheet might run or convert an ID. That's at its start, as in
  `'=A1` or `'007`, or after a comma, semicolon, tab or line ending inside it, as in `a;'-b`.

### Uploads and downloads
- An upload ignores an `idempotency-key`. Each has a new tag, even if its bytes are the same.
- A false condition gets 412, even if the file is bad or the lead's allowance is used up. So does an
  `If-Match` or `If-None-Match` that's empty, can't be read or is over 2 KB.
- An upload ignores `If-Unmodified-Since`, even one that isn't a date, with one exception. An upload
  to an unused name gets 412 if it has both that header and `If-None-Match`.
- A download sends a range only if its `If-Range` has the download's own `ETag`.
- A title or a trace's name has 1 to 200 characters. A name can't be `.` or `..`, or have a slash
  or an ASCII control character. It may have another control character, such as U+0085.

### Accounts and teams
- Anyone may sign up, but not with an `@` after a name's first character, since nothing here
  confirms an email address. An older account with such a name works, but can't be added to a team.
- A lead adds teammates by name, without their consent. A lead can't leave or hand over. What a
  teammate uploaded stays when they leave.
- Someone who may not set the timeout gets 403 or 404, even if what they sent is bad too.
- A member leads at most 1,000 investigations, each with at most 100 teammates. Their traces count
  against the lead, who may have 5,000 of them and 1 GiB in all, so one teammate can use that up.
- A teammate who has closed their own account doesn't stop their lead's closing. What the lead led
  alone is deleted afterwards, in the background.
- If an earlier release closed a lead's account and hadn't yet deleted their team's investigation,
  the team keeps it, with no lead.
