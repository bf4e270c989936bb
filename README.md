# Transaction ID matcher

An HTTP service for teams who debug a request-response protocol. Upload a signal trace, and it
pairs each response with the request that it answers, shows each pair's latency, and flags reused
IDs and orphan responses.

## Running it
    stet build
    tmp/main

It listens on http://127.0.0.1:8080 and keeps its data in data/. `HOST`, `PORT` and `DATA` change
those. It needs about 512 MB of memory to take several of the largest traces at once. Then, in
another shell:

    S=http://127.0.0.1:8080
    TOKEN=$(curl -s $S/join --json '{"name": "ann", "password": "a long password"}' |
      sed 's/.*"token":"\([^"]*\)".*/\1/')
    api() { curl -s -H "Authorization: Bearer $TOKEN" "$@"; }
    ID=$(api $S/investigations --json '{"title": "Dropped calls"}' | cut -d'"' -f4)

    TRACE=$S/investigations/$ID/traces/site4.csv
    api -X PUT $TRACE --data-binary 'timestamp,direction,transaction_id
    2027-01-07T08:00:00.000Z,request,17
    2027-01-07T08:00:00.010Z,request,18
    2027-01-07T08:00:00.025Z,response,18
    2027-01-07T08:00:00.030Z,request,17
    2027-01-07T08:00:00.040Z,response,17
    2027-01-07T08:00:00.050Z,response,99'

    api $TRACE/report
    api $TRACE/latency
    api $TRACE/problems.csv

## Traces
A trace is a UTF-8 CSV file of up to 10 MiB, with one message on each line, in the order of capture.
Its header names these columns, in any order. Other columns are ignored.

| Column | Holds |
|-|-|
| `timestamp` | An RFC 3339 time, which is read to the microsecond |
| `direction` | `request` or `response` |
| `transaction_id` | Any text of 1 to 128 bytes |

A file with a bad line is refused whole, with 400 and that line's number.

## Routes
Every route under /investigations needs a token. Those below /investigations/:id are for that
investigation's team, and anyone else gets 404.

| Route | Does |
|-|-|
| `POST /join`, `POST /login` | Takes a `name` and a `password`, and returns a `token` |
| `POST /logout`, `DELETE /me` | Ends the session, or closes the account |
| `POST /investigations` | Starts one with a `title`. You are its lead |
| `GET /investigations` | Lists those that you're on. Pass its `next` as `?from=` for more |
| `GET`, `DELETE /investigations/:id` | Shows its title and team, or deletes it (lead only) |
| `PUT`, `DELETE …/:id/team/:name` | Adds or removes a teammate (lead only, but a teammate may leave) |
| `GET …/:id/traces` | Lists its traces, in pages as above |
| `PUT`, `GET`, `DELETE …/:id/traces/:name` | Uploads or replaces a trace, sends it back, or deletes it |
| `GET …/traces/:name/report` | The match report |
| `GET …/traces/:name/latency` | The least, mean, 50th, 95th, 99th percentile and greatest latency |
| `GET …/traces/:name/problems.csv` | The orphans and reused IDs, as a sheet |

A report has `totals`, and three lists: `pairs`, `problems`, and the requests that were left
`unanswered`. It names each message by its line in the file. A page has up to 5,000 of each list,
`pages` says how many there are, and `?page=2` asks for the second. Latencies are in microseconds.

If several requests with one ID are open, a response goes to the oldest, and their pairs are marked
`ambiguous`. The latency figures are given for `all` pairs, and for the `unambiguous` ones alone.

## What's proved, and what's tested
The proofs are about calls that return. They trust sign-in and the store.

**Proved of the report,** for every list of messages (src/report_rules.stet):
- A response answers at most one request, and a request is answered at most once.
- A response is paired with the oldest open request that has its ID, which comes before it.
- A response is an orphan exactly when no request with its ID is open.
- A request is flagged as a reuse exactly when an earlier one with its ID is still unanswered.
- The `unanswered` requests are just those in no pair, so no message goes missing.
- Each entry shows its own messages' ID, lines and timestamps, and the lists are in trace order.
- A pair's latency is the time between its two messages. It's never negative, and is missing
  exactly when the response has the earlier timestamp.
- A pair is `ambiguous` exactly when its request was ever open together with another of its ID.
- Each page has the next part of each list, and the whole report's totals.
- The latency figures are the least, the mean, the percentiles and the greatest of those latencies.

These proofs start after the CSV is read, and stop before the JSON or the sheet is written. That a
route passes the right trace through these steps is only tested.

**Proved of every route and job,** and also checked on every change as the server runs:
- Only its team changes an investigation's traces, and they are deleted with it.
- Only its lead changes an investigation, apart from a teammate who leaves.
- A trace's messages are stored in batches. It's saved with the right number of them, and none is
  added, altered or dropped for as long as the trace is stored.
- A trace that changes gets a version that no trace had just before the change.
- A removed trace stays queued for the sweep until its batches are gone, and a stored one is never
  queued. That the sweep gets to it is only tested.

The last three assume that the saved data starts with no version shared by two traces, or both
stored and queued. That's proved of a new store and after every change, but isn't checked of data
that an earlier release saved.

**Also proved:**
- The function that stores a trace's messages stores them all, and the one that reads them returns
  the same ones in the same order. That they are the uploaded file's messages is only tested.
- A trace's file and messages can be read from the store only for someone on its investigation's
  team. That outsiders can't see its name, or an investigation's title or team, is only tested.
- The cache is asked only after the caller has passed the team check.
- That check refuses an outsider in the same way whatever is stored, even if there's no such
  investigation. That each route makes the check before it reveals anything is only tested.

**Checked as the server runs,** and not proved:
- A trace's lines ascend, a new version isn't in use, and the sweep is given a queued version. The
  proofs above rely on these, and a request or a job that breaks one is stopped.
- A change edits at most 100 investigations.
- The limits on investigations, teammates and stored files.

**Only tested:**
- Reading the CSV, and writing the JSON and the sheet.
- That a valid request is accepted.
- That a closed account's investigations are deleted, and that it's taken off every team.
- That the cache, which goes by version, never gives a stale report or another trace's.
- That an acknowledged upload survives crashes, power losses and a full disk.
- The largest trace, through the built server.

The gate leaves out the test of the limits on stored files, since it writes 1 GiB. To run it, build
the server, and then:

    DATA=$(mktemp -d) PROGRAM=tmp/main PORT=8090 URL=http://127.0.0.1:8090 stet run slow/limits.stet
