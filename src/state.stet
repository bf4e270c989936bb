// The stored data, and the edits that can be made to it. state_rules.stet has the rules that every
// change has to follow.
import server/attachments
import server/jobs
import server/private_rows { Private }
import server/saved_state { Tx }
import server/store
import ./timeouts { TimeoutMs }
import ./traces { Message }

part state_rules, proofs/state

pub type Title = Text where 1 <= it.char_count() <= 200

// `lead` is the id of the member who started it, and `teammates` has the ids of the others.
pub data Investigation {
  title: Title,
  lead: Text,
  teammates: List<Text> = [],
  timeout_ms: TimeoutMs? = none,
}

pub fn Investigation.includes(self, member: Str) -> Bool {
  member == @lead or @teammates.has(member)
}

// Someone whose account is closed stays in `teammates` until they're cleaned up, but doesn't count.
fn Investigation.has_teammate(self, tx: Tx) -> Bool {
  claim result == any member in @teammates { tx.members.get(member) is not none }

  @teammates.any(member => tx.members.get(member) is not none)
}

data InvestigationIndexes { lead: store.Index<Text>, team: store.Index<Text> }

InvestigationIndexes is store.Indexes<Text, Investigation> {
  fn add_keys(edit self, _id: Text, investigation: Investigation) {
    claim every member: Text {
      @lead.has(member) == ((old @lead).has(member) or member == investigation.lead)
    }

    @lead.add(investigation.lead)
    @team.add(investigation.lead)
    for member in investigation.teammates { @team.add(member) }
  }
}

pub type TraceName = Text where 1 <= it.char_count() <= 200

// `file` is the upload, exactly as it was sent. Each upload has a new `version`.
pub data Trace { file: attachments.File, version: Text, message_count: Size, uploaded_at: Moment }

data TraceIndexes { version: store.Index<Text> }

TraceIndexes is store.Indexes<(Text, Text), Private<Trace>> {
  fn add_keys(edit self, _key: (Text, Text), stored: Private<Trace>) {
    version = copy stored.read_for_index(@version).version
    @version.add(version)
  }
}

// Some of the messages that were read from a trace's file. A batch stays under the 1 MB that the
// store advises for a row.
pub data Batch { messages: List<Message> }

pub const batch_size = 5_000

pub fn Trace.batch_count(self) -> Int { @message_count.ceil_div(batch_size) }

data DiscardIndexes { due: store.Due }

DiscardIndexes is store.Indexes<Text, Moment> {
  fn add_keys(edit self, _version: Text, discarded_at: Moment) { @due.add(discarded_at) }
}

// `traces` is keyed by investigation and name, and `batches` by version and position. A row of
// either is owned by its investigation. Only this module can edit them, which keeps them in step.
//
// `discarded` has the versions whose batches are still to be removed. That's done in the
// background, since an investigation may have more than one change can get through.
pub type State {
  investigations: store.Table<Text, Investigation, store.InMemory, InvestigationIndexes> =
    store.Table(),
  pub readonly traces: store.Table<(Text, Text), Private<Trace>, store.InMemory, TraceIndexes> =
    store.Table(),
  pub readonly batches: store.Table<(Text, Int), Private<Batch>, store.OnDisk> = store.Table(),
  discarded: store.Table<Text, Moment, store.InMemory, DiscardIndexes> = store.Table(),
}

pub State is store.Tables

// Other writers wait for a change, and the store refuses one that's too large. Nothing limits how
// many teams a member is on, so work on all of them has to take several changes.
const max_edits_per_change = 100

pub const database = saved_state.Database<State>.new()

// Returns the new investigation's id. Its lead is whoever the change is for.
pub fn State.start_investigation(edit self, edit tx: Tx, title: Title) -> Text {
  id = tx.new_id()
  @investigations.insert(id, Investigation { title, lead: tx.user_id })
  id
}

pub spec fn State.is_on_team(self, member: Str, id: Str) -> Bool {
  @investigations.row(id) is some(investigation)
    and (investigation.lead == member
      or any teammate in investigation.teammates { teammate == member })
}

pub fn State.investigation_for(self, member: Str, id: Str) -> Investigation? {
  claim (result is not none) == @is_on_team(member, id)

  investigation = try @investigations.get(id)
  if investigation.includes(member) { investigation } else { none }
}

// Returns a page of the ids and titles of the investigations whose team `member` is on.
pub fn State.titles_for(self, member: Str, cursor: Str, limit: Int) -> store.Page<(Text, Text)> {
  rows = @investigations.all_with_key(it => it.team, member)
  rows.page<(Text, Text)>(cursor, limit, (id, investigation) => (id, investigation.title))
}

// Returns the id of an investigation that has a teammate, and is led by whoever the change is for.
pub fn State.led_with_teammate(self, tx: Tx) -> Text? {
  for row in @investigations.all_with_key(it => it.lead, tx.user_id) {
    if row.value().has_teammate(tx) { return row.key() }
  }

  none
}

pub fn State.add_teammate(edit self, id: Str, member: Str) {
  _ = @investigations.update(id, it => if not it.includes(member) { it.teammates.push(member) })
}

pub fn State.remove_teammate(edit self, id: Str, member: Str) {
  _ = @investigations.update(id, it => it.teammates.retain(other => other != member))
}

pub fn State.set_timeout(edit self, id: Str, timeout_ms: TimeoutMs?) {
  _ = @investigations.update(id, it => it.timeout_ms = timeout_ms)
}

pub fn State.remove_investigation(edit self, tx: Tx, id: Str) {
  claim @traces.count_in(:under(id)) == 0
  claim @investigations.row(id) is none
  claim @investigations.differs_only_at((old self).investigations, id)
  claim if (old self).is_valid() { @is_valid() }
  claim @only_removes_traces(old self)

  keys = @traces.keys_in(:under(id))
  prove every key: (Text, Text) {
    if key.0 == id and @traces.row(key) is not none { keys.has(key) }
  }

  for done, (_, name) in keys {
    invariant every i in 0..done { @traces.row(keys[i]) is none }
    invariant every key: (Text, Text) {
      if key.0 == id and @traces.row(key) is not none { keys.has(key) }
    }

    @remove_trace(tx, id, name)
  }

  prove every key: (Text, Text) {
    if key.0 == id { @traces.row(key) is none }
  }

  @investigations.remove(id)
}

// Adds a trace, or replaces the one with this name. `messages` are those that `file` holds.
pub fn State.put_trace(
  edit self,
  edit tx: Tx,
  id: Str,
  name: TraceName,
  file: attachments.File,
  messages: [Message],
) {
  claim @holds_messages(id, name, messages)
  claim @trace_at((id, name)) is some(saved) and identical(saved.file, file)

  // The rules on batches rest on these.
  claim if (old self).is_valid() { @is_valid() }
  claim @trace_at((id, name)) is some(saved)
    and @batches.count_in(:under(saved.version)) == messages.size.ceil_div(batch_size)
    and @discarded.row(saved.version) is none
    and @only_adds_batches_of(saved.version, old self)

  // A proof doesn't know that ids never repeat.
  version = tx.new_id()
  if @is_live(version) or @discarded.has(version) or @batches.count_under(version) > 0 {
    panic("a new id isn't in use")
  }

  @remove_trace(tx, id, name)
  prove @discarded.row(version) is none
  prove every key: (Text, Text) { @version_at(key) != version }
  spec cleared = self
  @put_batches(id, version, messages)
  trace = Trace { file, version, message_count: messages.size, uploaded_at: tx.now }
  @traces.insert((id, name), Private(id, trace))
  prove every key: (Text, Text) {
    key == (id, name) or @version_at(key) == cleared.version_at(key)
  }
}

fn State.put_batches(edit self, id: Str, version: Str, messages: [Message]) {
  proved require @batches.count_in(:under(version)) == 0

  claim @batches.count_in(:under(version)) == messages.size.ceil_div(batch_size)
  claim every position in 0..messages.size.ceil_div(batch_size) {
    @holds_batch(id, version, position, messages)
  }

  claim every key: (Text, Int) {
    key.0 == version or identical(@batches.row(key), (old self).batches.row(key))
  }

  for position, batch in messages.chunks(batch_size).list() {
    invariant @batches.count_in(:under(version)) == position
    invariant every earlier in 0..position { @holds_batch(id, version, earlier, messages) }

    prove batch
      == messages[position * batch_size..min(position * batch_size + batch_size, messages.size)]
    @batches.insert((version, position), Private(id, Batch { messages: batch }))
  }
}

pub fn State.remove_trace(edit self, tx: Tx, id: Str, name: Str) {
  claim if (old self).is_valid() { @is_valid() }
  claim @only_removes_traces(old self)
  claim @traces.row((id, name)) is none

  stored = @traces.get((id, name)) else return
  trace = stored.read(private_rows.read_as(id)) else panic("a trace is owned by its investigation")
  @discarded.insert(trace.version, tx.now)
  @traces.remove((id, name))
}

fn State.is_live(self, version: Str) -> Bool { @count_traces_with(version) > 0 }

fn State.count_traces_with(self, version: Str) -> Int {
  claim (result > 0) == any key: (Text, Text) { @version_at(key) == version }
  claim if @is_valid() { result <= 1 }

  spec keys = @traces.rows_with(it => it.version, version).keys()
  prove if keys.size > 0 { @version_at(keys[0]) == version }
  prove if keys.size > 1 { @version_at(keys[1]) == version and keys[0] != keys[1] }
  @traces.count_by(it => it.version, version)
}

pub spec fn State.trace_at(self, key: (Text, Text)) -> Trace? {
  stored = try @traces.row(key)
  try stored.read(private_rows.read_as(stored.owner))
}

spec fn State.version_at(self, key: (Text, Text)) -> Text? { @trace_at(key)?.version }

// Whether the investigation has a trace with this name, whose batches hold just these messages.
pub spec fn State.holds_messages(self, id: Str, name: Str, messages: [Message]) -> Bool {
  @traces.row((id, name))?.owner == id
    and @trace_at((id, name)) is some(trace)
    and trace.message_count == messages.size
    and every position in 0..messages.size.ceil_div(batch_size) {
      @holds_batch(id, trace.version, position, messages)
    }
}

spec fn State.holds_batch(self, id: Str, version: Str, position: Int, messages: [Message]) -> Bool {
  start = position * batch_size
  0 <= start < messages.size
    and @batches.row((version, position)) is some(stored)
    and stored.read(private_rows.read_as(id)) is some(batch)
    and batch.messages == messages[start..min(start + batch_size, messages.size)]
}

// No two traces share a version, and none has one that's discarded.
spec fn State.is_valid(self) -> Bool {
  every key: (Text, Text) {
    if @version_at(key) is some(version) {
      @discarded.row(version) is none and every other: (Text, Text) {
        if @version_at(other) == version { other == key }
      }
    }
  }
}

// Runs for as long as the server does.
pub fn sweep_discarded() {
  jobs.when_due(database, state => state.discarded.times(it => it.due), State.sweep)
}

fn State.sweep(edit self, edit _tx: Tx, version: Str) {
  require @discarded.has(version)

  _ = @batches.remove_range(:under(version))
  @discarded.remove(version)
}

// Does one change's share of cleaning up after a removed member, who is the one that `tx` is for.
// Returns false if there was nothing left to do.
pub fn State.clean_up_member(edit self, tx: Tx) -> Bool {
  claim @keeps_teams_of(old self, tx)

  // A new table won't compile until it's listed here.
  State { investigations: _, traces: _, batches: _, discarded: _ } = self

  // Their own traces go first, so that those don't wait for the teams that others put them on.
  @remove_some_led_alone(tx) or @leave_some_teams(tx)
}

// Deletes some of the investigations that the member leads alone, and returns whether it found any.
// One that has a teammate is skipped, so its team keeps it, with no lead. That can only come from
// an earlier release, which let a lead close their account while they had teammates.
fn State.remove_some_led_alone(edit self, tx: Tx) -> Bool {
  var led = @investigations.all_with_key(it => it.lead, tx.user_id).keys()
  led.retain(id => @investigations.get(id)?.has_teammate(tx) == false)
  led.truncate(max_edits_per_change)
  for id in led {
    invariant if (old self).is_valid() { @is_valid() }
    invariant @only_removes_traces(old self)
    invariant @keeps_teams_of(old self, tx)
    invariant every other: Text {
      @investigations.row(other) is none
        or identical(@investigations.row(other), (old self).investigations.row(other))
    }

    invariant every gone: Text {
      if (old self).investigations.row(gone) is not none and @investigations.row(gone) is none {
        @traces.count_in(:under(gone)) == 0
      }
    }

    @remove_investigation(tx, id)
  }

  not led.is_empty()
}

// Takes the member off some of the teams that others lead, and returns whether it found any.
fn State.leave_some_teams(edit self, tx: Tx) -> Bool {
  on_team = @investigations.all_with_key(it => it.team, tx.user_id)
  joined = on_team.page<Text>("", max_edits_per_change, (id, investigation) => {
    if investigation.lead == tx.user_id { none } else { id }
  }).items

  for id in joined { @remove_teammate(id, tx.user_id) }
  not joined.is_empty()
}

// Whether each of `before`'s investigations is still there, if one of its teammates has an account.
spec fn State.keeps_teams_of(self, before: State, tx: Tx) -> Bool {
  every id: Text {
    if before.investigations.row(id) is some(investigation)
        and any member in investigation.teammates { tx.members.get(member) is not none } {
      @investigations.row(id) is not none
    }
  }
}
