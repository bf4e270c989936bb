# Transaction ID matcher

An HTTP service for teams who debug a request-response protocol. Upload a signal trace, and it
pairs each response with the request that it answers, shows each pair's latency, and flags reused
IDs and orphan responses.

## Running it
    stet build
    tmp/main

It listens on http://127.0.0.1:8080 and keeps its data in data/. `HOST`, `PORT` and `DATA` change
those. Then, in another shell:

    S=http://127.0.0.1:8080
    TOKEN=$(curl -s $S/join --json '{"name": "ann", "password": "a long password"}' |
      sed 's/.*"token":"\([^"]*\)".*/\1/')
    api() { curl -s -H "Authorization: Bearer $TOKEN" "$@"; }
    ID=$(api $S/investigations --json '{"title": "Dropped calls"}' | cut -d'"' -f4)

    TRACE=$S/investigations/$ID/traces/site4.csv
    api -X PUT $TRACE --data-binary 'timestamp,direction,transaction_id
    2027-01-07T08:00:00.000Z,request,17
    2027-01-07T08:00:00.010Z,request,18
    2027-01-07T08:00:00.025Z,response,18
    2027-01-07T08:00:00.030Z,request,17
    2027-01-07T08:00:00.040Z,response,17
    2027-01-07T08:00:00.050Z,response,99'

    api $TRACE/report
    api $TRACE/latency
    api $TRACE/problems.csv

## Traces
A trace is a UTF-8 CSV file of up to 10 MiB, with one message on each line, in the order of capture.
Its header names these columns, in any order. Other columns are ignored.

| Column | Holds |
|-|-|
| `timestamp` | An RFC 3339 time, which is read to the microsecond |
| `direction` | `request` or `response` |
| `transaction_id` | Any text of 1 to 128 bytes |

A file with a bad line is refused whole, with 400 and that line's number.

## Routes
Every route under /investigations needs a token. Those below /investigations/:id are for that
investigation's team, and anyone else gets 404.

| Route | Does |
|-|-|
| `POST /join`, `POST /login` | Takes a `name` and a `password`, and returns a `token` |
| `POST /logout`, `DELETE /me` | Ends the session, or closes the account |
| `POST /investigations` | Starts one with a `title`. You are its lead |
| `GET /investigations` | Lists those that you're on. Pass its `next` as `?from=` for more |
| `GET`, `DELETE /investigations/:id` | Shows its title and team, or deletes it (lead only) |
| `PUT`, `DELETE …/:id/team/:name` | Adds or removes a teammate (lead only, but a teammate may leave) |
| `GET …/:id/traces` | Lists its traces, in pages as above |
| `PUT`, `GET`, `DELETE …/:id/traces/:name` | Uploads or replaces a trace, sends it back, or deletes it |
| `GET …/traces/:name/report` | The match report |
| `GET …/traces/:name/latency` | The least, mean, 50th, 95th, 99th percentile and greatest latency |
| `GET …/traces/:name/problems.csv` | The orphans and reused IDs, as a sheet |

A report has `totals`, and three lists: `pairs`, `problems`, and the requests that were left
`unanswered`. It names each message by its line in the file. A page has up to 5,000 of each list,
`pages` says how many there are, and `?page=2` asks for the second. Latencies are in microseconds.

If several requests with one ID are open, a response goes to the oldest, and their pairs are marked
`ambiguous`. The latency figures are given for `all` pairs, and for the `unambiguous` ones alone.

## What's proved, and what's tested
Proved of the matcher, for every list of messages:
- A response answers at most one request, and a request is answered at most once.
- A matched request comes before its response, and is the oldest open one with that ID.
- A response is an orphan exactly when no request with its ID is open.
- A request is a reuse exactly when an earlier one with its ID is still unanswered.

Also proved:
- A pair's latency is the time between the two messages that it's made from. It's never negative,
  and is missing exactly when the response has the earlier timestamp.
- A stored trace can be read from the store only for someone on its investigation's team. This
  trusts sign-in and the store.

Checked on every change, as the server runs: only its team changes an investigation's traces, and
only its lead changes the investigation, apart from a teammate who leaves.

Only tested:
- Reading the CSV, laying the matcher's answer out as a report (against a plain version), the
  `ambiguous` mark, the latency figures and the sheet.
- That a cached report is never stale, and is never shown outside the team.
- That an acknowledged upload survives crashes, power losses and a full disk.
- The largest trace, through the built server.
