// Starting and listing investigations, and managing their teams.
import json
import server/scenarios { anonymous, kill, start }
import ./helpers { Team, capture, investigate, sign_up, team_of, with_server }

test "an investigation is started once for each idempotency key, even across a crash"
    with scenarios {
  with_server(() => {
    ann = sign_up("ann").with_header("idempotency-key", "k")
    first = investigate(ann)
    kill()
    start([])
    expect investigate(ann) == first
  })
}

test "an investigation needs a title and a member" with scenarios {
  with_server(() => {
    expect sign_up("ann").post("/investigations", `{"title":""}`).status() == 400
    expect anonymous().post("/investigations", `{"title":"a"}`).status() == 401
  })
}

test "a title or a trace's name may have 200 characters, and no more" with scenarios {
  with_server(() => {
    ann = sign_up("ann")
    path = investigate(ann)
    for (size, started, uploaded) in [(200, 201, 201), (201, 400, 404)] {
      text = "é".repeat(size)
      expect ann.post("/investigations", json.object().put("title", text).finish()).status()
        == started
      expect ann.put("{path}/traces/{text.percent_encode()}", capture, :text).status() == uploaded
    }
  })
}

test "a lead adds and removes teammates, who see the investigation meanwhile" with scenarios {
  with_server(() => {
    (ann, bo) = (sign_up("ann"), sign_up("bo"))
    path = investigate(ann)
    expect bo.get(path).status() == 404
    expect bo.put("{path}/team/bo", "").status() == 404
    expect ann.put("{path}/team/nobody", "").status() == 404

    for name in ["bo", "bo", "ann"] { expect ann.put("{path}/team/{name}", "").status() == 204 }
    expect bo.get(path).json_at("team")
      == `[{"name":"ann","role":"lead"},{"name":"bo","role":"teammate"}]`
    expect bo.get("/investigations").text_at("investigations.0.title") == "Calls that ann dropped"

    expect ann.delete("{path}/team/bo").status() == 204
    expect bo.get(path).status() == 404
    expect bo.get("/investigations").int_at("investigations.size") == 0
  })
}

test "a teammate may leave, but only the lead manages the investigation" with scenarios {
  with_server(() => {
    Team { ann, bo, path, .. } = team_of(sign_up("ann"))
    _ = sign_up("cy")

    expect bo.put("{path}/team/cy", "").status() == 403
    expect bo.delete("{path}/team/ann").status() == 403
    expect bo.delete(path).status() == 403
    expect ann.delete("{path}/team/ann").status() == 409
    expect ann.delete("{path}/team/cy").status() == 404
    expect bo.delete("{path}/team/bo").status() == 204

    expect ann.delete(path).status() == 204
    expect ann.get(path).status() == 404
  })
}

test "a team with 100 teammates takes no newcomer until one is removed" with scenarios {
  set_time_limit(2m)
  with_server(() => {
    (ann, _) = (sign_up("ann"), sign_up("newcomer"))
    team = "{investigate(ann)}/team"
    for i in 0..100 {
      expect ann.put("{team}/{sign_up("mate{i}").name}", "").status() == 204
    }

    refused = ann.put("{team}/newcomer", "")
    expect refused.status() == 409 and refused.text_at("message") == "The team is full."
    expect ann.put("{team}/mate0", "").status() == 204
    expect ann.delete("{team}/mate0").status() == 204
    expect ann.put("{team}/newcomer", "").status() == 204
  })
}

test "investigations are listed in pages" with scenarios {
  with_server(() => {
    ann = sign_up("ann")
    for _ in 0..3 { _ = investigate(ann) }
    first = ann.get("/investigations?limit=2")
    second = ann.get("/investigations?limit=2&from={first.text_at("next")}")
    expect first.int_at("investigations.size") == 2 and second.int_at("investigations.size") == 1
    expect second.json_at("next") == "null"
  })
}
