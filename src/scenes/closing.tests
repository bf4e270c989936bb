// Closing an account, and what becomes of its investigations.
import tasks
import server/scenarios { becomes_true, count_files_containing, day, kill, start, wait }
import ./helpers {
  Team, capture, close_account, close_with, investigate, log_in, outline, sign_up, stall, team_of,
  trace_of, with_server,
}

table Attempt | body: Str {
  right       | `{"password":"ann password"}`
  wrong       | `{"password":"Ann password"}`
  anothers    | `{"password":"bo password"}`
  empty       | `{"password":""}`
  null        | `{"password":null}`
  number      | `{"password":5}`
  left_out    | `{}`
  no_body     | ""
}

// Each attempt comes some seconds after the last, and may follow a new login.
data Closing { seconds: u16, logs_in: Bool, attempt: Attempt }
type Closings = List<Closing> where it.size <= 5

test "a new session needs the password to delete the account" with scenarios {
  with_server(() => {
    cy = sign_up("cy")
    expect close_with(cy, "not his password").status() == 403
    expect cy.delete("/me").status() == 403
    expect cy.get("/investigations").status() == 200
    expect close_account(cy).status() == 204
    expect cy.get("/investigations").status() == 401
  })
}

test "an old session needs the password to delete the account" with scenarios {
  with_server(() => {
    ann = sign_up("ann")
    wait(day)
    expect ann.delete("/me").status() == 403
    expect close_account(ann).status() == 204
  })
}

test "an account is closed by its own password alone, however old the session is" (
  closings: Closings,
) with scenarios {
  with_server(() => {
    var ann = sign_up("ann")
    _ = sign_up("bo")
    for closing in closings {
      if closing.logs_in { ann = log_in("ann") }
      wait(1s * Int(closing.seconds))
      is_right = closing.attempt is :right
      expect ann.call("DELETE", "/me", closing.attempt.body).status()
        == if is_right { 204 } else { 403 }
      expect ann.get("/investigations").status() == if is_right { 401 } else { 200 }
      if is_right { return }
    }
  })
}

test "guesses at the password that closes an account are limited" with scenarios {
  with_server(() => {
    ann = sign_up("ann")
    statuses = tasks.map_index(20, i => close_with(ann, "guess {i}").status())

    // Five are tried at once, and two more after a wait.
    expect statuses.count(it => it == 403) == 7 and statuses.count(it => it == 429) == 13

    wait(day)
    expect close_account(ann).status() == 204
  })
}

test "a lead can't close their account until they have no teammate" with scenarios {
  with_server(() => {
    ann = sign_up("ann")
    alone = investigate(ann)
    Team { bo, path, trace, .. } = team_of(ann)
    expect bo.put(trace, trace_of(stall), :text).status() == 201

    expect close_with(ann, "not her password").status() == 403
    refused = close_account(ann)
    expect refused.status() == 409 and refused.text_at("error") == "has_teammates"
    id = path.trim_prefix("/investigations/")
    expect refused.text_at("message")
      == "you lead the investigation {id}, so delete it or remove its teammates first"

    for _ in 0..2 {
      wait(1m)
      expect ann.get(alone).status() == 200
      expect outline(bo.get("{trace}/report")) == ["pair 3-4 10000", "pair 2-5 1200000"]
      kill()
      start([])
    }

    expect ann.delete("{path}/team/bo").status() == 204
    expect close_account(ann).status() == 204
    expect becomes_true(1m, () => count_files_containing("00.900Z,request,1") == 0)
  })
}

test "a teammate may close their account, and then their lead may at once" with scenarios {
  with_server(() => {
    Team { ann, bo, trace, .. } = team_of(sign_up("ann"))
    expect bo.put(trace, capture, :text).status() == 201

    simulate(only: [], () => {
      expect close_account(bo).status() == 204
      expect ann.get(trace).body == capture
      expect close_account(ann).status() == 204
    })

    expect becomes_true(1m, () => count_files_containing("17,retry") == 0)
  })
}

test "of a closing and a new teammate at the same moment, just one goes through" with scenarios {
  with_server(() => {
    (ann, bo) = (sign_up("ann"), sign_up("bo"))
    path = investigate(ann)
    statuses = simulate(only: [], () => tasks.map_index(2, i => {
      if i == 0 { close_account(ann).status() } else { ann.put("{path}/team/bo", "").status() }
    }))

    wait(1m)
    expect (statuses[0], statuses[1], bo.get(path).status()) is (409, 204, 200) | (204, 401, 404)
  })
}

test "what a member leads alone goes with their account, but their uploads to a team stay"
    with scenarios {
  with_server(() => {
    (ann, bo) = (sign_up("ann"), sign_up("bo"))
    (anns, bos) = (investigate(ann), investigate(bo))
    expect bo.put("{bos}/team/ann", "").status() == 204
    for path in [anns, bos] {
      expect ann.put("{path}/traces/t", capture, :text).status() == 201
    }

    expect count_files_containing("17,retry") == 2
    expect close_account(ann).status() == 204
    expect becomes_true(1m, () => count_files_containing("17,retry") == 1)
    expect bo.get(bos).int_at("team.size") == 1
    expect bo.get("{bos}/traces/t").body == capture
  })
}

// `State.rules` stops any change that edits over 100 investigations.
test "a closed account is cleaned up, however many teams it's on" with scenarios {
  set_time_limit(2m)
  (led, joined) = each((101, 1), (1, 101))
  with_server(() => {
    (ann, bo) = (sign_up("ann"), sign_up("bo"))
    for _ in 0..led {
      expect ann.put("{investigate(ann)}/traces/t", capture, :text).status() == 201
    }

    for _ in 0..joined {
      expect bo.put("{investigate(bo)}/team/ann", "").status() == 204
    }

    expect close_account(ann).status() == 204
    wait(1m)
    expect count_files_containing("17,retry") == 0
    expect bo.get("/investigations?limit=200").int_at("investigations.size") == joined
  })
}
