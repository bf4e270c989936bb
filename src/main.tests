// These tests run the real server on a simulated network, disk and clock.
import server/access_test { Customer }
import server/request_search
import server/scenarios { TestClient, anonymous, as_user, day, kill, start, wait }

fn with_server(scenario: fn()) { scenarios.run(main, scenario) }

fn sign_up(name: Str) -> TestClient {
  as_user(name).with_login(anonymous().post("/join", "name={name}&password={name}+password", :form))
}

fn log_in(name: Str) -> TestClient {
  as_user(name)
    .with_login(anonymous().post("/login", "name={name}&password={name}+password", :form))
}

// Starts an investigation, and returns its path.
fn investigate(lead: TestClient) -> Text {
  reply = lead.post("/investigations", "\{\"title\":\"Calls that {lead.name} dropped\"}")
  expect reply.status() == 201
  "/investigations/{reply.text_at("id")}"
}

test "an investigation is started once for each idempotency key, even across a crash"
    with scenarios {
  with_server(() => {
    ann = sign_up("ann").with_header("idempotency-key", "k")
    first = investigate(ann)
    kill()
    start([])
    expect investigate(ann) == first
  })
}

test "an investigation needs a title and a member" with scenarios {
  with_server(() => {
    expect sign_up("ann").post("/investigations", `{"title":""}`).status() == 400
    expect anonymous().post("/investigations", `{"title":"a"}`).status() == 401
  })
}

test "a lead adds and removes teammates, who see the investigation meanwhile" with scenarios {
  with_server(() => {
    (ann, bo) = (sign_up("ann"), sign_up("bo"))
    path = investigate(ann)
    expect bo.get(path).status() == 404
    expect bo.put("{path}/team/bo", "").status() == 404
    expect ann.put("{path}/team/nobody", "").status() == 404

    for name in ["bo", "bo", "ann"] { expect ann.put("{path}/team/{name}", "").status() == 204 }
    expect bo.get(path).json_at("team")
      == `[{"name":"ann","role":"lead"},{"name":"bo","role":"teammate"}]`
    expect bo.get("/investigations").text_at("investigations.0.title") == "Calls that ann dropped"

    expect ann.delete("{path}/team/bo").status() == 204
    expect bo.get(path).status() == 404
    expect bo.get("/investigations").int_at("investigations.size") == 0
  })
}

test "a teammate may leave, but only the lead manages the investigation" with scenarios {
  with_server(() => {
    (ann, bo, _) = (sign_up("ann"), sign_up("bo"), sign_up("cy"))
    path = investigate(ann)
    expect ann.put("{path}/team/bo", "").status() == 204

    expect bo.put("{path}/team/cy", "").status() == 403
    expect bo.delete("{path}/team/ann").status() == 403
    expect bo.delete(path).status() == 403
    expect ann.delete("{path}/team/ann").status() == 409
    expect ann.delete("{path}/team/cy").status() == 404
    expect bo.delete("{path}/team/bo").status() == 204

    expect ann.delete(path).status() == 204
    expect ann.get(path).status() == 404
  })
}

test "investigations are listed in pages" with scenarios {
  with_server(() => {
    ann = sign_up("ann")
    for _ in 0..3 { _ = investigate(ann) }
    first = ann.get("/investigations?limit=2")
    second = ann.get("/investigations?limit=2&from={first.text_at("next")}")
    expect first.int_at("investigations.size") == 2 and second.int_at("investigations.size") == 1
    expect second.json_at("next") == "null"
  })
}

// Creates one team for the tests below, which find each route by themselves.
fn set_up_team(name: Str) -> Customer {
  (lead, teammate, spare) = (sign_up(name), sign_up("{name}_mate"), sign_up("{name}_spare"))
  second_session = log_in(name)
  path = investigate(lead)
  for member in [teammate, spare] {
    expect lead.put("{path}/team/{member.name}", "").status() == 204
  }

  Customer {
    people: [lead, teammate],
    leavers: [
      (spare, lead.new_request("DELETE", "{path}/team/{spare.name}", "")),
      (second_session, second_session.new_request("POST", "/logout", "")),
    ],
  }
}

test "each route keeps teams apart" with scenarios {
  set_time_limit(5m)

  // One engineer may be on several teams, so a lead may name any member.
  access_test.run(with_server, set_up_team, [
    :shared_input("PUT /investigations/:id/team/:member", "member"),
  ])
}

// This sends thousands of generated requests, and fails if one breaks a rule in state.stet, causes
// a panic or gets a 500.
test "no sequence of requests breaks a rule" (seed: request_search.Seed) with scenarios {
  request_search.run(with_server, seed, set_up_team)
}

test "an old session needs the password to delete the account" with scenarios {
  with_server(() => {
    ann = sign_up("ann")
    wait(day)
    expect ann.delete("/me").status() == 403
    expect ann.call("DELETE", "/me", `{"password":"ann password"}`).status() == 204
  })
}
