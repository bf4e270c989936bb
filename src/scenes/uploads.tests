// Storing, listing, replacing and deleting traces.
import tasks
import server/scenarios { Reply, becomes_true, count_files_containing, power_loss, start }
import ./helpers {
  Team, capture, investigate, one_pair, sign_up, team_with_trace, trace_of, with_server,
}

test "a team's trace is kept as it was sent, until it's replaced or deleted" with scenarios {
  with_server(() => {
    (ann, bo) = (sign_up("ann"), sign_up("bo"))
    path = investigate(ann)
    trace = "{path}/traces/site%204.csv"
    expect bo.put(trace, capture, :text).status() == 404
    expect ann.put("{path}/team/bo", "").status() == 204
    expect bo.put(trace, capture, :text).status() == 201

    power_loss()
    start([])
    expect ann.get(trace).body == capture
    expect count_files_containing("17,retry") == 1
    listed = ann.get("{path}/traces")
    expect listed.text_at("traces.0.name") == "site 4.csv"
    expect listed.int_at("traces.0.messages") == 6
      and listed.int_at("traces.0.bytes") == capture.size

    expect ann.put(trace, one_pair("7", 1), :text).status() == 200
    expect bo.get(trace).body == one_pair("7", 1)

    expect bo.delete(trace).status() == 204
    expect ann.get(trace).status() == 404 and ann.delete(trace).status() == 404
  })
}

fn names_in(listing: Reply) -> List<Text> {
  List.filled_by(listing.int_at("traces.size"), i => listing.text_at("traces.{i}.name"))
}

test "traces are listed by name, in pages of 1 to 200" with scenarios {
  with_server(() => {
    Team { ann, path, .. } = team_with_trace("")
    for name in ["b", "B", "10", "9"] {
      expect ann.put("{path}/traces/{name}", trace_of(""), :text).status() == 201
    }

    first = ann.get("{path}/traces?limit=2")
    second = ann.get("{path}/traces?limit=2&from={first.text_at("next")}")
    third = ann.get("{path}/traces?limit=2&from={second.text_at("next")}")
    expect [first, second, third].map(page => names_in(page)) == [["10", "9"], ["B", "a"], ["b"]]
    expect third.json_at("next") == "null"

    for (limit, status) in [(200, 200), (0, 400), (201, 400)] {
      expect ann.get("{path}/traces?limit={limit}").status() == status
    }
  })
}

test "a trace's name can't be dots, or have a slash or an ASCII control character" with scenarios {
  with_server(() => {
    ann = sign_up("ann")
    path = investigate(ann)
    for name in ["%2E", "%2E%2E", "a%2Fb", "a%01"] {
      expect ann.put("{path}/traces/{name}", capture, :text).status() == 400
    }

    expect ann.put("{path}/traces/a%C2%85", capture, :text).status() == 201
  })
}

test "an upload ignores an idempotency key, so the last one wins" with scenarios {
  with_server(() => {
    ann = sign_up("ann")
    trace = "{investigate(ann)}/traces/t"
    repeating = ann.with_header("idempotency-key", "k")
    expect repeating.put(trace, one_pair("7", 1), :text).status() == 201
    expect repeating.put(trace, one_pair("7", 2), :text).status() == 200
    expect ann.get(trace).body == one_pair("7", 2)
  })
}

test "a bad upload is explained, and leaves the earlier trace alone" with scenarios {
  with_server(() => {
    ann = sign_up("ann")
    trace = "{investigate(ann)}/traces/t"
    expect ann.put(trace, capture, :text).status() == 201

    refused = ann.put(trace, capture.replace("response,99", "reply,99"), :text)
    expect refused.status() == 400 and refused.text_at("error") == "bad_trace"
    expect refused.text_at("message") == "line 7: the direction has to be request or response"
    expect ann.get(trace).body == capture
  })
}

test "an upload that races with its investigation's deletion leaves nothing behind" with scenarios {
  with_server(() => {
    ann = sign_up("ann")
    path = investigate(ann)
    statuses = simulate(only: [], () => tasks.map_index(2, i => {
      if i == 0 {
        ann.delete(path).status()
      } else {
        ann.put("{path}/traces/t", capture, :text).status()
      }
    }))

    expect statuses[0] == 204 and statuses[1] is 201 | 404

    // The file would stay for as long as any row held it.
    expect becomes_true(1m, () => count_files_containing("17,retry") == 0)
  })
}
