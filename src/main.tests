// The scenes about the service as a whole: what survives a fault, and what each caller can see or
// do on any route. Those about one subject are in src/scenes.
import tasks
import server/access_test { Customer }
import server/request_search
import server/scenarios { anonymous }
import server/two_worlds
import ./scenes/helpers {
  capture, close_with, investigate, log_in, one_pair, password_of, sign_up, sign_up_with,
  upload_pair, with_server,
}

test "the health check needs no token" with scenarios {
  with_server(() => { expect anonymous().get("/healthz").status() == 200 })
}

// This runs many times, each with a different fault inside `simulate`: a crash, a power loss, a
// full disk or a failed sync, at each write and sync in turn.
test "whatever fails, an acknowledged upload is kept, and a report agrees with its file"
    with scenarios {
  set_time_limit(5m)
  with_server(() => {
    ann = sign_up("ann")
    path = investigate(ann)
    expect ann.put("{path}/traces/0", one_pair("7", 59), :text).status() == 201
    replies = simulate(() => tasks.map_index(2, i => upload_pair(ann, path, i)))

    for i, reply in replies {
      file = ann.get("{path}/traces/{i}")
      figures = ann.get("{path}/traces/{i}/latency")
      if file.body == one_pair("7", i) {
        expect figures.int_at("all.max_us") == i * 1_000_000
        continue
      }

      // The upload wasn't saved, so the trace is as it was.
      expect reply.end is not :status(200 | 201)
      if i == 0 {
        expect file.body == one_pair("7", 59) and figures.int_at("all.max_us") == 59_000_000
      } else {
        expect file.status() == 404 and figures.status() == 404
      }
    }

    // A client that got no reply sends its file again.
    for i in 0..2 { expect upload_pair(ann, path, i).status() is 200 | 201 }
    expect ann.get("{path}/traces").int_at("traces.size") == 2
  })
}

// This runs in two worlds, and Ann uploads her trace in only one. Then Bo and a guest try every
// route, and the test fails if they're sent anything different.
test "nobody outside the team can tell that it has a trace" with scenarios {
  two_worlds.run(with_server, worlds => {
    (ann, bo) = (sign_up("ann"), sign_up("bo"))
    trace = "{investigate(ann)}/traces/outage"
    _ = worlds.secretly(
      owner: ann,
      outsiders: [bo, anonymous()],
      () => ann.put(trace, capture, :text),
    )
    worlds.also_get([trace, "{trace}/report", "{trace}/latency", "{trace}/problems.csv"])
  })
}

// Bo's trace has the same name as Ann's, and her figures are in the cache before he asks for his.
test "another team's trace makes no difference to a report" with scenarios {
  two_worlds.run(with_server, worlds => {
    (ann, bo) = (sign_up("ann"), sign_up("bo"))
    path = investigate(ann)
    (anns, bos) = ("{path}/traces/t", "{investigate(bo)}/traces/t")
    expect bo.put(bos, one_pair("7", 1), :text).status() == 201
    _ = worlds.secretly_either(
      owner: ann,
      outsiders: [bo, anonymous()],
      () => ann.put(anns, one_pair("7", 2), :text),
      () => ann.put(anns, one_pair("8", 3), :text),
    )

    expect bo.put("{path}/team/bo", "").status() == 404
    expect bo.delete("{path}/team/ann").status() == 404
    for trace in [anns, bos] {
      worlds.also_get([trace, "{trace}/report", "{trace}/latency", "{trace}/problems.csv"])
    }
  })
}

// Creates one team for the tests below, which find each route by themselves.
fn set_up_team(name: Str) -> Customer {
  (lead, teammate, spare) = (sign_up(name), sign_up("{name}_mate"), sign_up("{name}_spare"))
  second_session = log_in(name)

  // This one has the lead's password, so that the search can send their closing as the lead's.
  closer = sign_up_with("{name}_closer", password_of(name))
  path = investigate(lead)
  for member in [teammate, spare, closer] {
    expect lead.put("{path}/team/{member.name}", "").status() == 204
  }

  expect teammate.put("{path}/traces/{name}.csv", capture.replace("99", name), :text).status()
    == 201
  expect close_with(closer, password_of(name)).status() == 204

  Customer {
    people: [lead, teammate],
    leavers: [
      (spare, lead.new_request("DELETE", "{path}/team/{spare.name}", "")),
      (second_session, second_session.new_request("POST", "/logout", "")),
    ],
  }
}

test "each route keeps teams apart" with scenarios {
  set_time_limit(5m)

  // One engineer may be on several teams, so a lead may name any member.
  access_test.run(with_server, set_up_team, [
    :shared_input("PUT /investigations/:id/team/:member", "member"),
  ])
}

// This sends thousands of generated requests, and fails if one breaks one of `State.rules`, causes
// a panic or gets a 500.
test "no sequence of requests breaks a rule" (seed: request_search.Seed) with scenarios {
  request_search.run(with_server, seed, set_up_team)
}
