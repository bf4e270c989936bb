# Reviews

## 2027-01-07, at da936bb
**No bug found.** All of this went through the built server.

### What I tried
- About 4,300 reports, each with its latency answer and sheet, against a model written apart from
  the code. They had ties, clocks that go back, offsets, years from 2 to 9999, several pages, saved
  and tried timeouts, and windows within a microsecond of a message. All agreed.
- Odd queries, names, IDs and files: repeated parameters, byte-order marks, quotes, formulas,
  control characters, and a file joined to itself.
- Seventeen awkward 10 MiB files. No upload or answer took over 0.4 s.
- An outsider and a guest on every route below an investigation, a removed teammate asking for a
  cached report, and a newcomer who takes a closed account's name.
- Two teammates replacing a trace while others read it, 48 large requests at once, callers who hang
  up, uploads cut short, and ten kills during uploads. No answer was mixed or stale, and no
  acknowledged upload was lost. Two of about 3,500 downloads got 503 while their file was replaced.
- The limits of 5,000 traces, 1 GiB and 1,000 investigations, and closing the account of a lead with
  1 GiB, with a kill straight after. The files were gone soon after the restart.

### For the owner to decide
README.md or NOTES.md names each of these, so they aren't bugs, but they could hurt a user. Times
are milliseconds after 08:00:00, and the window is from 1000 to 2000.

1. **A window hides a call that waited through all of it.** Take request 1 at 900, request 2 at
   1100, response 2 at 1110 and response 1 at 2100. The window has one pair, `max_us` 10,000 and no
   problem, though a call of 1.2 s was stuck throughout. So the closer a team looks at a stall, the
   healthier it can seem. Should such calls be shown, or counted?
2. **A window's `timed_out` leaves out a request that was sent just before it.** With a timeout of
   200, a request at 900 that times out at a line at 1200 gives `timed_out` 0. Had it been answered
   at 1050, it would be in the window's figures. Should it count where its time ran out?
3. **A pair that crosses an edge counts on both sides.** Take a call from 0 to 1000, and one from
   1100 to 1110. The window's p95 is 1 s, all of it spent before the window, and the stretch before
   it has the same p95. So neighbouring windows' totals don't add up to the trace's.
4. **One timestamp far in the future puts healthy calls on the vendor's sheet.** With a timeout of
   200, take request 1 at 0, another ID's line dated a day later, and response 1 at 10. The sheet
   has a timeout and a late response for that 10 ms call. With `until`, the bad line isn't on the
   sheet to explain them. Should a report say that the clock jumped?
5. **A lead who closes their account deletes the team's work.** `DELETE /me` answers 204 with no
   warning, and a teammate then gets 404 for a trace that they uploaded. A lead can't hand over
   first. Should closing be refused while they lead a team?
6. **An upload to a name in use replaces that trace for good,** even a teammate's file with only a
   header. `If-None-Match: *` and `If-Match` are ignored, so a careful client can't prevent it.
7. **The sheet can alter the middle of an ID.** NOTES.md has it put a `'` before an ID, but `a;-b`
   becomes `a;'-b`, and `a,=b` becomes `a,'=b`. That keeps formulas from running, but a vendor who
   searches their logs for such an ID won't find it.

The ticket on timeouts settled these. They're still as described:
- Stray quotes hide messages. With a ditto mark (`"`) in a note column on two lines, four messages
  were read as three, and an answered request was shown as unanswered.
- A late response is taken for the next request's. With a timeout of 200, requests at 0 and 300 and
  responses at 301 and 400 give a latency of 1 ms, which counts as `unambiguous`.
- A stranger can add anyone to a team, and one teammate can use up all of a lead's allowance.

### Smaller things
- A misspelt parameter, such as `?Since=`, is ignored. The JSON then has `since` null, but nothing
  on the sheet says which window it covers.
- A trace's name may have U+0085, so NOTES.md's "control character" holds only of ASCII's.
- With `STET_MEMORY=512M`, three downloads at once of the largest sheet (676,000 rows) sometimes got
  503 or 507. Four reports or uploads at once were fine, and the server stayed up with 24.

## 2027-01-07, at 80d21ee
**No bug found.** This looked where the review above didn't, again through the built server.

### What I tried
- Data saved by three earlier releases (385f1e5, c9c7ec5 and cdf2ec8), each after a stop and after a
  kill, with a saved timeout, a closed account and a name like an email address. Every answer was
  that of a fresh upload. The two oldest start on newer data too, but refuse once it has a timeout.
- 420 uploads while writes, syncs or renames were made to fail, and then a kill. No acknowledged
  upload was lost, and none that got 507 was saved. The faults were injected, so no disk was full.
- Each of the store's files, and an upload, cut short, removed or with one bit changed. The server
  answered rightly, refused to start, or failed just the damaged trace. A linked data folder works,
  and a second server on the same folder is refused.
- 4,000 generated CSV files with quotes, spaces, cells that span lines and mixed line endings. Each
  report and sheet had the IDs and lines that were written, but for the sheet's `'` marks.
- Uploads and downloads as slow as 4 and 10 KB/s, or stalled for 20 s, a resumed download, and a
  trace replaced during its download. A teammate who was removed during an upload got 404.
- Forty accounts closed while others uploaded for them or added them to a team, 104 people added to
  one team at once, repeated idempotency keys, logging out, and a stop during 60 uploads.
- Listings of 34 odd names in pages of 1 to 200, another team's cursor, 200 replacements of a large
  trace, 1,500 cached windows with `STET_MEMORY=512M`, and README.md's walkthrough.

### For the owner to decide
No rule forbids these, but they could hurt a user. The gaps above are still open too.

1. **A capture that's cut short in its last ID puts a false orphan on the vendor's sheet.** Take
   request 1234 and response 1234, and drop the file's last three bytes. The upload succeeds, and
   the sheet has `orphan_response,12`. Should an upload warn if its last line has no line ending?
2. **A report's pages can come from different uploads, with no sign of it.** Ann reads page 1 of
   6,000 orphans, Bo replaces the trace with 6,000 others, and Ann's page 2 has Bo's, under the same
   totals. No report, latency answer or sheet says which upload it's of. Should they?
3. **A password can't be changed or reset.** A lead can't hand over either, so if theirs is lost,
   then once their sessions end nobody can change their teams or delete their investigations. If it
   leaks, the only cure is to close the account, which deletes the team's work.
4. **For ten minutes after a login, `DELETE /me` closes the account even with a wrong password.**
   After that it gets 403 without the right one. README.md doesn't say that it ever needs one.
5. **A name doesn't show who gets a team's traces.** After `mate` closed their account, a stranger
   took the name, and could read the traces once the lead added `mate` again. Someone may also sign
   up as `аnn`, with a Cyrillic `а`, beside `ann`.
6. **A deleted trace's IDs stay on the disk for a while.** One was still in the store's journal
   after its investigation was deleted and the server restarted. The store's manual allows a day,
   which I didn't wait for. That matters if IDs can identify subscribers.
7. **Nothing limits what all accounts store together.** Anyone may sign up and store 1 GiB, so
   strangers could fill the disk and stop every team's uploads. I read this, and didn't try it.

### Smaller things
- `curl -d @file` strips line endings. If a small trace's last column is an ignored one, it's then
  read as one long header, and replaces the stored trace with one of 0 messages.
- An upload with `Content-Range` is taken for the whole file, so a first part replaces the trace.
- A bare quote in an ignored column, as in `19" rack`, gets the file refused, with its line.
- A call from 23:59:59.990 to 00:00:00.010 across a leap second is shown as 20 ms, and not 1,020.
