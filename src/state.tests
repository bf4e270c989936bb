// These tests break each rule in `State.rules` on purpose. The routes never do, so nothing else
// would notice if a rule were weakened or removed.
import server/members
import ./samples

// Ann leads the investigation "a", and Bo and Di are on its team. It has the trace "t", which
// has replaced one whose batch is still to be swept.
fn sample(edit tx: Tx) -> State {
  var state = State {}
  add_investigation(edit state, "a", "ann")
  for member in ["bo", "di"] { state.add_teammate("a", member) }
  for _ in 0..2 { add_trace(edit state, edit tx, "a", "t") }
  state
}

fn add_trace(edit state: State, edit tx: Tx, id: Str, name: TraceName) {
  state.put_trace(edit tx, id, name, attachments.fake_file(name), samples.scripted(">a"))
}

fn add_investigation(edit state: State, id: Str, lead: Str) {
  state.investigations.put(id, Investigation { title: "Dropped calls", lead })
}

fn sweep_all(edit state: State, edit tx: Tx) {
  for version in state.discarded.all().keys() { state.sweep(edit tx, version) }
}

// Returns whether the rules let `user_id` make this edit to the sample.
fn is_allowed(user_id: Str, make_edit: fn(edit State, edit Tx)) -> Bool {
  rule_broken_by(user_id, make_edit) is none
}

// Returns the name of the first rule that this edit to the sample breaks.
fn rule_broken_by(user_id: Str, make_edit: fn(edit State, edit Tx)) -> Text? {
  var tx = saved_state.fake_tx(user_id, Moment.epoch())
  before = sample(edit tx)
  var after = copy before
  make_edit(edit after, edit tx)
  saved_state.run_rules(before, after, edit tx)
  tx.broken_rule.map(broken => "{broken.text()}")
}

fn State.trace(self, name: Str) -> Trace {
  @traces.get(("a", name))?.read(private_rows.read_as("a")) else panic("there's such a trace")
}

fn State.first_batch(self, name: Str) -> (Text, Int) { (@trace(name).version, 0) }

fn empty_batch() -> Private<Batch> { Private("a", Batch { messages: [] }) }

test "only its lead changes an investigation, except to leave it" {
  expect is_allowed("ann", (state, tx) => state.remove_investigation(tx, "a"))
  expect not is_allowed("cy", (state, tx) => state.remove_investigation(tx, "a"))
  expect not is_allowed("cy", (state, _) => add_investigation(edit state, "a", "cy"))
  expect not is_allowed("cy", (state, _) => add_investigation(edit state, "b", "ann"))
  expect not is_allowed("ann", (state, _) => add_investigation(edit state, "a", "cy"))

  expect is_allowed("ann", (state, _) => state.remove_teammate("a", "bo"))
  expect is_allowed("bo", (state, _) => state.remove_teammate("a", "bo"))
  expect not is_allowed("bo", (state, _) => state.remove_teammate("a", "di"))
  expect not is_allowed("bo", (state, tx) => state.remove_investigation(tx, "a"))
  expect not is_allowed(each("bo", "cy"), (state, _) => state.add_teammate("a", "cy"))

  expect is_allowed("ann", (state, _) => state.set_timeout("a", 100))
  expect not is_allowed(each("bo", "cy"), (state, _) => state.set_timeout("a", 100))
  expect not is_allowed("bo", (state, _) => {
    state.remove_teammate("a", "bo")
    state.set_timeout("a", 100)
  })
}

test "only its team changes an investigation's traces" {
  member = each("ann", "bo", "cy", "")
  is_on_team = member == "ann" or member == "bo"
  expect is_allowed(member, (state, tx) => add_trace(edit state, edit tx, "a", "u")) == is_on_team
  expect is_allowed(member, (state, tx) => state.remove_trace(tx, "a", "t")) == is_on_team
  expect not is_allowed(member, (state, tx) => add_trace(edit state, edit tx, "missing", "u"))

  trace = Trace {
    file: attachments.fake_file(),
    version: "v",
    message_count: 0,
    uploaded_at: Moment.epoch(),
  }

  expect not is_allowed(member, (state, _) => state.traces.put(("a", "u"), Private("other", trace)))
}

test "an investigation's traces are deleted with it" {
  expect not is_allowed("ann", (state, _) => state.investigations.remove("a"))
}

// Adds an account, and returns its id.
fn add_member(edit tx: Tx, name: Str) -> Text {
  members.add_account(edit tx, name, members.no_password(), database).id
}

test "an investigation that has a teammate outlasts its lead's account" {
  (has_lead, has_teammate) = (each(true, false), each(true, false))
  var accounts = saved_state.fake_tx("", Moment.epoch())
  (ann, bo) = (add_member(edit accounts, "ann"), add_member(edit accounts, "bo"))
  lead = if has_lead { ann } else { "closed" }
  var before = State {}, tx = saved_state.fake_tx(lead, Moment.epoch())
  tx.members = accounts.members
  add_investigation(edit before, "a", lead)
  before.add_teammate("a", "also closed")
  if has_teammate { before.add_teammate("a", bo) }

  var after = copy before
  after.remove_investigation(tx, "a")
  saved_state.run_rules(before, after, edit tx)
  expect (tx.broken_rule is none) == (has_lead or not has_teammate)
}

test "a trace that changes gets a version of its own" {
  rule = "a trace that changes gets a version of its own"
  expect is_allowed("ann", (state, tx) => add_trace(edit state, edit tx, "a", "t"))

  // The trace gets another file, or a second trace shares its batches.
  expect rule == rule_broken_by("ann", (state, _) => {
    trace = Trace { ..state.trace("t"), file: attachments.fake_file("other") }
    state.traces.put(("a", each("t", "u")), Private("a", trace))
  })

  expect rule == rule_broken_by("ann", (state, tx) => {
    add_trace(edit state, edit tx, "a", "u")
    state.traces.put(("a", "v"), Private("a", state.trace("u")))
  })

  expect rule == rule_broken_by("ann", (state, tx) => {
    add_trace(edit state, edit tx, "a", "u")
    state.discarded.put(state.trace("u").version, tx.now)
  })
}

test "a trace is saved with all of its batches" {
  expect is_allowed("ann", (state, tx) => {
    messages = samples.scripted(">a ".repeat(each(0, batch_size, batch_size + 1)))
    state.put_trace(edit tx, "a", "u", attachments.fake_file(), messages)
  })

  expect "a trace is saved with all of its batches" == rule_broken_by("ann", (state, tx) => {
    add_trace(edit state, edit tx, "a", "u")
    (version, _) = state.first_batch("u")
    if each(true, false) {
      state.batches.remove((version, 0))
    } else {
      state.batches.put((version, 1), empty_batch())
    }
  })
}

test "a stored trace's batches aren't dropped, altered or added to" {
  (rule, member) =
    ("a batch arrives with its trace, and is left alone while that's stored", each("ann", ""))
  expect rule == rule_broken_by(member, (state, _) => state.batches.remove(state.first_batch("t")))
  expect rule == rule_broken_by(
    member,
    (state, _) => _ = state.batches.remove_range(:under(state.trace("t").version)),
  )
  expect rule == rule_broken_by(member, (state, _) => {
    state.batches.put((state.trace("t").version, each(0, 1)), empty_batch())
  })

  expect rule
    == rule_broken_by(member, (state, _) => state.batches.put(("stray", 0), empty_batch()))
}

test "a stored trace's version is never discarded" {
  expect "a stored trace's version is never discarded"
    == rule_broken_by("ann", (state, tx) => state.discarded.put(state.trace("t").version, tx.now))
}

test "a removed trace's batches aren't forgotten" {
  rule = "a removed trace's version is discarded until its batches are gone"
  expect rule == rule_broken_by("ann", (state, _) => state.traces.remove(("a", "t")))
  expect rule == rule_broken_by("", (state, _) => state.discarded.clear())
  expect is_allowed("", (state, tx) => sweep_all(edit state, edit tx))
}

test "a lead has at most 100 teammates in an investigation" {
  expect is_allowed("ann", (state, _) => for i in 2..100 { state.add_teammate("a", "{i}") })
  expect not is_allowed("ann", (state, _) => for i in 2..101 { state.add_teammate("a", "{i}") })
}

test "a member leads at most 1,000 investigations" {
  var before = State {}, tx = saved_state.fake_tx("cy", Moment.epoch())
  already_led = each(999, 1_000)
  for i in 0..already_led { add_investigation(edit before, "{i}", "cy") }
  var after = copy before
  add_investigation(edit after, "one more", "cy")
  saved_state.run_rules(before, after, edit tx)
  expect (tx.broken_rule is none) == (already_led < 1_000)
}

test "a change edits at most 100 investigations" {
  expect is_allowed(
    "cy",
    (state, _) => for i in 0..100 { add_investigation(edit state, "{i}", "cy") },
  )
  expect "a change edits at most 100 investigations" == rule_broken_by("ann", (state, _) => {
    for i in 0..100 { add_investigation(edit state, "{i}", "ann") }
    state.remove_teammate("a", "bo")
  })
}

test "the sweep removes every batch of a replaced or deleted trace, and no others" {
  var state = State {}, tx = saved_state.fake_tx("ann", Moment.epoch())
  state.put_trace(
    edit tx,
    "a",
    "t",
    attachments.fake_file(),
    samples.scripted(">a ".repeat(10_001)),
  )
  expect state.batches.size() == 3

  add_trace(edit state, edit tx, "a", "t")
  sweep_all(edit state, edit tx)
  expect state.batches.size() == 1

  state.remove_investigation(tx, "a")
  sweep_all(edit state, edit tx)
  expect state.batches.size() == 0 and state.discarded.size() == 0
}

test "a removed member's investigations are deleted, and nobody else's are" {
  var tx = saved_state.fake_tx("ann", Moment.epoch())
  var state = sample(edit tx)
  add_investigation(edit state, "c", "cy")
  for member in ["ann", "bo"] { state.add_teammate("c", member) }
  add_trace(edit state, edit tx, "c", "t")
  while state.clean_up_member(tx) {}
  sweep_all(edit state, edit tx)
  expect state.traces.all().keys() == [("c", "t")]
  expect state.batches.all().values().map(batch => batch.owner) == ["c"]
  expect state.investigations.all().keys() == ["c"]
  expect state.investigations.get("c")?.teammates == ["bo"]
}

test "a removed member's cleanup keeps the rules, and ends with them on no team" {
  (led, joined) = (each(0, 100, 201), each(0, 100, 201))
  var state = State {}, tx = saved_state.fake_tx("ann", Moment.epoch())
  for i in 0..led { add_investigation(edit state, "led {i}", "ann") }
  for i in 0..joined {
    add_investigation(edit state, "joined {i}", "cy")
    for member in ["ann", "bo"] { state.add_teammate("joined {i}", member) }
  }

  loop {
    before = copy state
    if not state.clean_up_member(tx) { break }
    saved_state.run_rules(before, state, edit tx)
    expect tx.broken_rule is none

    // However many teams strangers have put her on, her own traces don't wait for those.
    if state.investigations.count_by(it => it.lead, "ann") > 0 {
      expect state.investigations.all().values().count(it => it.teammates.has("ann")) == joined
    }
  }

  expect state.investigations.size() == joined
  expect state.investigations.all().values().all(it => it.lead == "cy" and it.teammates == ["bo"])
}

test "the cleanup ends, and spares the teams of a lead whom an earlier release let go" {
  var state = State {}, tx = saved_state.fake_tx("ann", Moment.epoch())
  bo = add_member(edit tx, "bo")
  for i in 0..101 {
    for (id, lead) in [("a team {i}", "ann"), ("led alone {i}", "ann"), ("joined {i}", bo)] {
      add_investigation(edit state, id, lead)
    }

    state.add_teammate("a team {i}", bo)
    state.add_teammate("joined {i}", "ann")
  }

  while state.clean_up_member(tx) {}
  left = state.investigations.all().values()
  expect left.size == 202
  expect left.count(it => it.lead == "ann" and it.teammates == [bo]) == 101
  expect left.count(it => it.lead == bo and it.teammates.is_empty()) == 101
}
