# Transaction ID matcher

This is an HTTP service for engineers who debug a request-response protocol. You upload a trace,
which is a CSV file of captured messages, and the service pairs each response with the request that
it answers. It shows how long each pair took, and it flags three kinds of problem:
- A **reused ID** is a request whose transaction ID was still waiting for an earlier response.
- An **orphan response** is one that no open request explains.
- A **timed-out request** wasn't answered within a timeout that you choose.

Each trace belongs to an investigation. Whoever starts an investigation is its lead, and can add
teammates. Only that team can see its traces.

## Running it
Build the server and start it:

    stet build
    tmp/main

It listens on http://127.0.0.1:8080 and keeps its data in data/. The environment variables `HOST`,
`PORT` and `DATA` change those. It needs about 512 MB of memory to take several of the largest
traces at once.

In another shell, sign up, start an investigation and upload a trace. This needs curl 7.82 or later.

    S=http://127.0.0.1:8080
    TOKEN=$(curl -s $S/join --json '{"name": "ann", "password": "a long password"}' |
      sed 's/.*"token":"\([^"]*\)".*/\1/')
    api() { curl -s -w '\n' -H "Authorization: Bearer $TOKEN" "$@"; }
    ID=$(api $S/investigations --json '{"title": "Dropped calls"}' | cut -d'"' -f4)

    TRACE=$S/investigations/$ID/traces/site4.csv
    api -X PUT $TRACE --data-binary 'timestamp,direction,transaction_id
    2027-01-07T08:00:00.000Z,request,17
    2027-01-07T08:00:00.010Z,request,18
    2027-01-07T08:00:00.025Z,response,18
    2027-01-07T08:00:00.030Z,request,17
    2027-01-07T08:00:00.040Z,response,17
    2027-01-07T08:00:00.050Z,response,99'

To upload a file of your own, write `--data-binary @site4.csv`. If Ann has signed up already, use
`/login` in place of `/join`. Now ask for the match report:

    api $TRACE/report

The answer is JSON. It names each message by its line in the file, where the header is line 1, and
gives latencies in microseconds. Its three lists have these entries:

| List | Entry | What it means |
|-|-|-|
| `pairs` | ID 18, lines 3 and 4, `latency_us` 15000 | This request was answered in 15 ms. |
| `pairs` | ID 17, lines 2 and 6, `latency_us` 40000, `ambiguous` | Two requests with this ID were open. The response went to the older one, but may belong to the other. |
| `problems` | `reused_id` on line 5 | ID 17 was sent again while its `open_request`, on line 2, was still waiting. |
| `problems` | `orphan_response` on line 7 | No request with ID 99 was open. |
| `unanswered` | ID 17 on line 5 | This request was still open when the trace ended. |

Next, ask for the latency figures, and for the sheet that you'd send to a vendor:

    api $TRACE/latency
    api $TRACE/problems.csv

The figures under `all` cover both pairs, so their `mean_us` is 27500. Those under `unambiguous`
leave out the doubtful pair, so theirs is 15000. The sheet is a CSV file with a row for each of the
two problems.

Suppose that the protocol gives up on a request after 20 ms. Save that as the investigation's
timeout, and ask again:

    api -X PUT $S/investigations/$ID/timeout --json '{"timeout_ms": 20}'
    api $TRACE/report

The request on line 2 is now a problem of kind `timed_out`. So line 5 is no longer a reuse, and it's
paired with line 6, with a latency of 10 ms.

Finally, look at just the traffic from 20 ms up to 45 ms:

    api "$TRACE/report?since=2027-01-07T08:00:00.020Z&until=2027-01-07T08:00:00.045Z"

This leaves out the orphan, which came at 50 ms. It still shows the timeout, because that request's
time ran out at 20 ms.

## Traces
A trace is a UTF-8 CSV file of up to 10 MiB, with one message on each line, in the order of capture.
Its header names these columns, in any order. Other columns are ignored.

| Column | Holds |
|-|-|
| `timestamp` | An RFC 3339 time, which is read to the microsecond |
| `direction` | `request` or `response` |
| `transaction_id` | Any text of 1 to 128 bytes |

A file with a bad line is refused whole, with 400 and that line's number.

A quoted cell may span lines, so **stray quotes can hide messages.** If one opens a cell and another
ends a later line's, the messages between them are read as that cell's text, with no warning.

## Routes
Every route under /investigations needs a token. Those below /investigations/:id are for that
investigation's team, and anyone else gets 404.

| Route | Does |
|-|-|
| `POST /join`, `POST /login` | Takes a `name` and a `password`, and returns a `token` |
| `POST /logout` | Ends the session |
| `DELETE /me` | Takes the `password`, and closes the account |
| `GET /healthz` | Answers 200 while the server is up |
| `POST /investigations` | Starts one with a `title`. You are its lead |
| `GET /investigations` | Lists those that you're on. Pass its `next` as `?from=` for more |
| `GET`, `DELETE /investigations/:id` | Shows its title, team and `timeout_ms`, or deletes it (lead only) |
| `PUT`, `DELETE …/:id/team/:name` | Adds or removes a teammate (lead only, but a teammate may leave) |
| `PUT`, `DELETE …/:id/timeout` | Sets its `timeout_ms`, from 1 to 86,400,000, or removes it (lead only) |
| `GET …/:id/traces` | Lists its traces, each with its `etag`, in pages as above |
| `PUT`, `GET`, `DELETE …/:id/traces/:name` | Uploads or replaces a trace, sends it back, or deletes it |
| `GET …/traces/:name/report` | The match report |
| `GET …/traces/:name/latency` | The least, mean, 50th, 95th, 99th percentile and greatest latency |
| `GET …/traces/:name/problems.csv` | The orphans, reused IDs and timed-out requests, as a sheet |

A report has `totals`, and three lists: `pairs`, `problems`, and the requests that were left
`unanswered`. A page has up to 5,000 of each list, `pages` says how many there are, and `?page=2`
asks for the second. The sheet has just the `problems`, so an unanswered request isn't on it.

A request that reuses an ID is open like any other. If several with one ID are open, a response goes
to the oldest, and their pairs are marked `ambiguous`. The latency figures are given for `all`
pairs, and for the `unambiguous` ones alone.

## Replacing a trace
An upload to a name that's in use replaces that trace for good, and the last upload wins. To prevent
that, send a condition, as HTTP defines them:

| Header | The upload is stored only if |
|-|-|
| `If-None-Match: *` | The name is unused |
| `If-Match: "…"` | The trace still has that tag |
| `If-Match: *` | The name is in use |

Either header may list several tags. If a condition is false, the upload gets 412, changes nothing,
and uses none of the lead's allowance. So of two uploads that are sent at once with the same tag,
just one is stored.

A trace's tag is its `etag` in the list of traces. The answer to a successful upload has it too, as
`etag` and in its `ETag` header. It includes its quotes, so send it as it is. **Get the tag before
you download the file that you mean to replace.** If you get it afterwards, it may be that of a
newer upload, which you'd then replace without having seen it.

**A download's `ETag` is another one, so don't use it in an upload's condition.** It's for the
download's own conditions: `If-None-Match` to get 304, and `If-Range` to resume. It too changes when
the trace is replaced.

## Closing an account
`DELETE /me` always needs the right password, as in `{"password": "a long password"}`. A wrong or
missing one gets 403, and guesses are limited.

It then gets 409, and changes nothing, while you lead an investigation that has a teammate. The
message gives the ID of one. Delete it or remove its teammates first. **The investigations that you
lead alone are deleted with the account.** Being only a teammate never stops a closing, and what you
uploaded stays with that team.

## Timeouts
With no timeout, one lost response spoils its ID for the rest of the trace: each later request is
flagged as a reuse, and each later response goes to the request before its own. So give the
investigation your protocol's timeout, which applies to all of its traces. To try another for one
answer, anyone on the team can add `?timeout_ms=500` or `?timeout_ms=none` to the report, the
latency or the sheet. Each of those shows the `timeout_ms` that it used.

An open request times out at the first later line, of any ID, whose timestamp is more than the
timeout after its own. It's then closed for good, and is a problem of kind `timed_out`, listed at
its own line. `unanswered` has just the requests that are still open at the end. The latency figures
leave out the calls that timed out, so quote them together with the `timed_out` count beside them.

A response that comes too late is an `orphan_response`, with no latency. If the previous message
with its ID is a request, `late_for` shows that one, as do the sheet's `late_for_line` and
`late_for_timestamp`. `totals` counts it in both `orphan_responses` and `late_responses`.

**A late response that comes after its ID's next request is taken for that request's,** since
nothing in the trace tells them apart. That pair's latency is then too short.

## Looking at a window of time
To narrow the report, the latency or the sheet to the time that matters, anyone on the team can add
`?since=`, `?until=` or both. Each is a time as a trace has it. **Send a `+` in one as `%2B`,** as
in `?since=2027-01-07T09:00:01%2B01:00`. A value that's empty or isn't such a time gets 400, and so
does a `since` that isn't before `until`.

A message is in the window if its timestamp is at or after `since`, and before `until`. The lists,
totals, pages, figures and rows then cover just that traffic, and messages keep their line numbers.
A window works with `?page=` and with a timeout, and is never saved. The report and the latency
answer show their `since` and `until`, with null for an end that wasn't given.

The whole trace is still matched, so a window's edges make no orphans and hide no reuses.
- A pair is shown, with its full latency, if either of its messages is in the window, or if its
  request is before `since` and its response is at or after `until`. So **one that crosses an edge
  counts on both sides of it.**
- A problem or an unanswered request is shown if its own message is in the window. Its
  `open_request` or `late_for` may be outside.
- A `timed_out` request from before `since` is shown too, if its timestamp plus the timeout is at or
  after `since`. So it may also count in more than one window.
- **A request that was sent before the window, and left unanswered, isn't shown in it.** Give a
  timeout to see the calls that were lost.

## Known limits
- A capture that's cut short in its last ID is accepted, and can give a false orphan.
- `curl -d` strips a file's line endings, and an upload's `Content-Range` is ignored. Either can
  replace a trace with less than you meant, so send the whole file with `--data-binary`.
- A report's pages can come from different uploads, if the trace is replaced while you read them.
- A misspelt parameter, such as `?Since=`, is ignored.
- The sheet can put a `'` inside an ID, so that a spreadsheet won't run it. `a;-b` becomes `a;'-b`.
- A download can get 503 while its trace is being replaced.
- Several downloads at once of the largest sheet can fail with 512 MB of memory.
- A password can't be changed, and anyone may take a closed account's name.
- A deleted trace's IDs stay on the disk for a while.
- Nothing limits what all accounts store together.

## What's proved, and what's tested
The proofs hold for every input, but only for calls that return. They trust sign-in and the
libraries that store the data and send files. Those about a report start after the CSV is read, and
stop before the JSON or the sheet is written.

### Proved
- **Matching** (src/report_rules.stet). Each response is paired with the oldest open request that
  has its ID, which comes before it, and is an orphan exactly when there's none. No message is in
  two pairs, and every request is exactly one of paired, timed out or unanswered. Reuses, timeouts,
  `late_for` and `ambiguous` are marked exactly as described above.
- **Entries and figures.** Each entry shows its own messages, in trace order. A latency is the time
  between its two messages, and is never over the timeout. It's missing exactly when the response
  has the earlier timestamp. A report's pages, totals and latency figures are right for its entries.
- **Windows** (src/window_rules.stet). A narrowed report has exactly the entries described above,
  unchanged. It hides no message in the window, and no pair or timed-out request whose time was
  running at any moment of it.
- **The timeout and the window.** The sheet is worked out with those that were asked for, or else
  with the saved timeout. So are the report and the figures, once their routes have passed them on.
- **Who can read.** A trace can be read from the store only for its team, and the cache is asked
  only after the team check. That check refuses an outsider in the same way whatever is stored. A
  download asks the library for just the named trace's file, and the service's own code opens none.
- **Who can write.** Only its team changes an investigation's traces, which are deleted with it.
  Only its lead changes the investigation itself, apart from a teammate who leaves. An upload is
  stored only if its conditions passed their check at that moment. The cleanup after a closed
  account deletes no investigation that has a teammate.
- **Storage** (src/state_rules.stet). A trace's messages are all stored, stay unchanged, and are
  read back in order. Each upload gets a version that no stored trace has. A removed trace's
  messages stay queued for erasing until they're gone, and a stored trace's are never queued. This
  assumes that the saved data starts out sound, which is proved of a new store and after every
  change, but isn't checked of data that an earlier release saved.

### Checked as the server runs, and not proved
A request or a job is stopped if it would break one of these. The proofs rely on the first.
- A trace's line numbers go up, a new version isn't in use, and only queued messages are erased.
- Once a lead's account is closed, no change at all deletes an investigation of theirs that has a
  teammate. Only the cleanup is proved not to.
- The limits on investigations, teammates, stored files and the size of one change are kept.

### Only tested
- **Requests.** A valid request is accepted and takes effect, and a bad one is refused. The CSV, a
  timeout, a window and an upload's conditions are read rightly, and passed on unchanged.
- **Answers.** The JSON and the sheet are written rightly, and are about the trace that was named.
  The cache never gives a stale answer, or one for another trace, timeout or window. The list and an
  upload's answer show the tag that conditions go by.
- **Privacy.** Each route makes the team check before it reveals anything, even a name or a title.
- **Files.** The stored messages are those of the uploaded file. An acknowledged upload survives
  crashes, power losses and a full disk, and a deleted one is erased in the end. A download has the
  uploaded bytes, can be resumed, and is as fast whatever else is stored.
- **Closing an account.** It needs the password, and guesses are limited. It's refused while the
  lead has a teammate, even one who's added just then. Otherwise what they led alone is deleted, and
  they're taken off every team.

### Running the checks
The first command checks the proofs. The second runs the tests, and sends the largest traces through
the built server.

    stet prove --thorough
    stet test --thorough --scripts

They leave out the test of the limits on stored files, and the one that times downloads on a full
server, since each writes over 1 GiB. To run those, build the server, and then:

    for script in slow/*.stet; do
      DATA=$(mktemp -d) PROGRAM=tmp/main PORT=8090 URL=http://127.0.0.1:8090 stet run $script
    done
