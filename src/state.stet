// The stored data, and the rules that every change to it has to follow.
import server/attachments
import server/jobs
import server/private_rows { Private }
import server/saved_state { Tx }
import server/store
import ./traces { Message }

pub type Title = Text where 1 <= it.char_count() <= 200

// `lead` is the id of the member who started it, and `teammates` has the ids of the others.
pub data Investigation { title: Title, lead: Text, teammates: List<Text> = [] }

pub fn Investigation.includes(self, member: Str) -> Bool {
  member == @lead or @teammates.has(member)
}

data InvestigationIndexes { lead: store.Index<Text>, team: store.Index<Text> }

InvestigationIndexes is store.Indexes<Text, Investigation> {
  fn add_keys(edit self, _id: Text, investigation: Investigation) {
    claim every member: Text {
      @lead.has(member) == ((old @lead).has(member) or member == investigation.lead)
    }

    @lead.add(investigation.lead)
    @team.add(investigation.lead)
    for member in investigation.teammates { @team.add(member) }
  }
}

pub type TraceName = Text where 1 <= it.char_count() <= 200

// `file` is the upload, exactly as it was sent. Each upload has a new `version`.
pub data Trace { file: attachments.File, version: Text, message_count: Size, uploaded_at: Moment }

// Some of the messages that were read from a trace's file. A batch stays under the 1 MB that the
// store advises for a row.
pub data Batch { messages: List<Message> }

const batch_size = 5_000

data DiscardIndexes { due: store.Due }

DiscardIndexes is store.Indexes<Text, Moment> {
  fn add_keys(edit self, _version: Text, discarded_at: Moment) { @due.add(discarded_at) }
}

// `traces` is keyed by investigation and name, and `batches` by version and position. A row of
// either is owned by its investigation. Only this module can edit them, which keeps them in step.
//
// `discarded` has the versions whose batches are still to be removed. That's done in the
// background, since an investigation may have more than one change can get through.
pub type State {
  investigations: store.Table<Text, Investigation, store.InMemory, InvestigationIndexes> =
    store.Table(),
  pub readonly traces: store.Table<(Text, Text), Private<Trace>> = store.Table(),
  pub readonly batches: store.Table<(Text, Int), Private<Batch>, store.OnDisk> = store.Table(),
  discarded: store.Table<Text, Moment, store.InMemory, DiscardIndexes> = store.Table(),
}

pub State is store.Tables

pub const database = saved_state.Database<State>.new()

// Returns the new investigation's id. Its lead is whoever the change is for.
pub fn State.start_investigation(edit self, edit tx: Tx, title: Title) -> Text {
  id = tx.new_id()
  @investigations.insert(id, Investigation { title, lead: tx.user_id })
  id
}

pub spec fn State.is_on_team(self, member: Str, id: Str) -> Bool {
  @investigations.row(id) is some(investigation)
    and (investigation.lead == member
      or any teammate in investigation.teammates { teammate == member })
}

pub fn State.investigation_for(self, member: Str, id: Str) -> Investigation? {
  claim (result is not none) == @is_on_team(member, id)

  investigation = try @investigations.get(id)
  if investigation.includes(member) { investigation } else { none }
}

// Returns a page of the ids and titles of the investigations whose team `member` is on.
pub fn State.titles_for(self, member: Str, cursor: Str, limit: Int) -> store.Page<(Text, Text)> {
  rows = @investigations.all_with_key(it => it.team, member)
  rows.page<(Text, Text)>(cursor, limit, (id, investigation) => (id, investigation.title))
}

pub fn State.add_teammate(edit self, id: Str, member: Str) {
  _ = @investigations.update(id, it => if not it.includes(member) { it.teammates.push(member) })
}

pub fn State.remove_teammate(edit self, id: Str, member: Str) {
  _ = @investigations.update(id, it => it.teammates.retain(other => other != member))
}

pub fn State.remove_investigation(edit self, tx: Tx, id: Str) {
  claim @traces.count_in(:under(id)) == 0

  keys = @traces.keys_in(:under(id))
  prove every key: (Text, Text) {
    if key.0 == id and @traces.row(key) is not none { keys.has(key) }
  }

  for done, (_, name) in keys {
    invariant every i in 0..done { @traces.row(keys[i]) is none }
    invariant every key: (Text, Text) {
      if key.0 == id and @traces.row(key) is not none { keys.has(key) }
    }

    @remove_trace(tx, id, name)
  }

  prove every key: (Text, Text) {
    if key.0 == id { @traces.row(key) is none }
  }

  @investigations.remove(id)
}

// Adds a trace, or replaces the one with this name. `messages` are those that `file` holds.
pub fn State.put_trace(
  edit self,
  edit tx: Tx,
  id: Str,
  name: TraceName,
  file: attachments.File,
  messages: [Message],
) {
  @remove_trace(tx, id, name)
  version = tx.new_id()
  for position, batch in messages.chunks(batch_size).list() {
    @batches.insert((version, position), Private(id, Batch { messages: batch }))
  }

  trace = Trace { file, version, message_count: messages.size, uploaded_at: tx.now }
  @traces.insert((id, name), Private(id, trace))
}

pub fn State.remove_trace(edit self, tx: Tx, id: Str, name: Str) {
  stored = @traces.get((id, name)) else return
  trace = stored.read(private_rows.read_as(id)) else panic("a trace is owned by its investigation")
  @discarded.insert(trace.version, tx.now)
  @traces.remove((id, name))
}

// Runs for as long as the server does.
pub fn sweep_discarded() {
  jobs.when_due(database, state => state.discarded.times(it => it.due), State.sweep)
}

fn State.sweep(edit self, edit _tx: Tx, version: Str) {
  _ = @batches.remove_range(:under(version))
  @discarded.remove(version)
}

// Deletes what a removed member led, and takes them off other teams. The library calls it as that
// member.
pub fn State.remove_member(edit self, edit tx: Tx, _member_id: Str) {
  // A new table won't compile until it's listed here.
  State { investigations: _, traces: _, batches: _, discarded: _ } = self
  for id in @investigations.all_with_key(it => it.lead, tx.user_id).keys() {
    invariant every gone: Text {
      if (old self).investigations.row(gone) is not none and @investigations.row(gone) is none {
        @traces.count_in(:under(gone)) == 0
      }
    }

    @remove_investigation(tx, id)
  }

  for id in @investigations.all_with_key(it => it.team, tx.user_id).keys() {
    @remove_teammate(id, tx.user_id)
  }
}

pub State is saved_state.Stored {
  keeps_members = true
  keeps_files = true

  // This runs after every change, whichever route made it. If a rule is broken, nothing is saved.
  fn rules(before: State, after: State, edit tx: Tx) {
    // A new table won't compile until it's listed here. `batches` and `discarded` follow `traces`.
    State { investigations, traces, batches: _, discarded: _ } = after

    by_lead = investigations.all_changes(before.investigations, (_, was, now) => {
      may_change(tx.user_id, was, now)
    })

    kept_by_lead =
      tx.keeps_rule("only its lead changes an investigation, except to leave it", by_lead)
    proved require kept_by_lead

    by_team = traces.all_changes(before.traces, ((id, _), _, now) => {
      before.investigation_for(tx.user_id, id) is not none and (now is none or now?.owner == id)
    })

    kept_by_team = tx.keeps_rule("only its team changes an investigation's traces", by_team)
    proved require kept_by_team

    none_left = investigations.all_changes(before.investigations, (id, _, now) => {
      now is not none or traces.count_under(id) == 0
    })

    kept_none_left = tx.keeps_rule("an investigation's traces are deleted with it", none_left)
    proved require kept_none_left

    tx.guard_rule(
      "a member leads at most 1,000 investigations",
      investigations.count_by(it => it.lead, tx.user_id) <= 1_000,
      message: "You lead too many investigations.",
    )

    tx.guard_rule(
      "a lead has at most 100 teammates in an investigation",
      investigations.all_new_values(before.investigations, it => it.teammates.size, n => n <= 100),
      message: "The team is full.",
    )
  }
}

// `was` is none for a new investigation, and `now` is none for one that's deleted.
fn may_change(member: Str, was: Investigation?, now: Investigation?) -> Bool {
  match (was, now) {
    (some(first), some(second)) if first.lead == member => second.lead == member
    (some(first), some(second)) => {
      second == Investigation { ..first, teammates: first.teammates.filter(it => it != member) }
    }
    (some(only), none) | (none, some(only)) => only.lead == member
    (none, none) => true
  }
}
