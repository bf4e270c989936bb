// These tests break each rule in `State.rules` on purpose. The routes never do, so nothing else
// would notice if a rule were weakened or removed.

// Ann leads the investigation "a", and Bo and Di are on its team. It has the trace "t".
fn sample() -> State {
  var state = State {}
  add_investigation(edit state, "a", "ann")
  for member in ["bo", "di"] { state.add_teammate("a", member) }
  add_trace(edit state, "a", "t")
  state
}

fn add_trace(edit state: State, id: Str, name: TraceName) {
  state.put_trace(id, name, attachments.fake_file(name), [], Moment.epoch())
}

fn add_investigation(edit state: State, id: Str, lead: Str) {
  state.investigations.put(id, Investigation { title: "Dropped calls", lead })
}

// Returns whether the rules let `user_id` make this edit to the sample.
fn is_allowed(user_id: Str, make_edit: fn(edit State)) -> Bool {
  before = sample()
  var after = copy before, tx = saved_state.fake_tx(user_id, Moment.epoch())
  make_edit(edit after)
  saved_state.run_rules(before, after, edit tx)
  tx.broken_rule is none
}

test "only its lead changes an investigation, except to leave it" {
  expect is_allowed("ann", state => state.remove_investigation("a"))
  expect not is_allowed("cy", state => state.remove_investigation("a"))
  expect not is_allowed("cy", state => add_investigation(edit state, "a", "cy"))
  expect not is_allowed("cy", state => add_investigation(edit state, "b", "ann"))
  expect not is_allowed("ann", state => add_investigation(edit state, "a", "cy"))

  expect is_allowed("ann", state => state.remove_teammate("a", "bo"))
  expect is_allowed("bo", state => state.remove_teammate("a", "bo"))
  expect not is_allowed("bo", state => state.remove_teammate("a", "di"))
  expect not is_allowed("bo", state => state.remove_investigation("a"))
  expect not is_allowed(each("bo", "cy"), state => state.add_teammate("a", "cy"))
}

test "only its team changes an investigation's traces" {
  member = each("ann", "bo", "cy", "")
  is_on_team = member == "ann" or member == "bo"
  expect is_allowed(member, state => add_trace(edit state, "a", "u")) == is_on_team
  expect is_allowed(member, state => state.remove_trace("a", "t")) == is_on_team
  expect not is_allowed(member, state => add_trace(edit state, "missing", "u"))

  trace = Trace { file: attachments.fake_file(), message_count: 0, uploaded_at: Moment.epoch() }
  expect not is_allowed(member, state => state.traces.put(("a", "u"), Private("other", trace)))
}

test "an investigation's traces are deleted with it" {
  expect not is_allowed("ann", state => state.investigations.remove("a"))
}

test "a lead has at most 100 teammates in an investigation" {
  expect is_allowed("ann", state => for i in 2..100 { state.add_teammate("a", "{i}") })
  expect not is_allowed("ann", state => for i in 2..101 { state.add_teammate("a", "{i}") })
}

test "a member leads at most 1,000 investigations" {
  expect is_allowed("cy", state => for i in 0..1_000 { add_investigation(edit state, "{i}", "cy") })
  expect not is_allowed("cy", state => {
    for i in 0..1_001 { add_investigation(edit state, "{i}", "cy") }
  })
}

test "a removed member's investigations are deleted, and nobody else's are" {
  var state = sample(), tx = saved_state.fake_tx("ann", Moment.epoch())
  add_investigation(edit state, "c", "cy")
  for member in ["ann", "bo"] { state.add_teammate("c", member) }
  add_trace(edit state, "c", "t")
  state.remove_member(edit tx, "ann")
  expect state.traces.all().keys() == [("c", "t")] and state.contents.all().keys() == [("c", "t")]
  expect state.investigations.all().keys() == ["c"]
  expect state.investigations.get("c")?.teammates == ["bo"]
}
