// The rules that every change to the stored data has to follow.
part of state

pub State is saved_state.Stored {
  keeps_members = true
  keeps_files = true

  // This runs after every change, whichever route made it. If a rule is broken, nothing is saved.
  // Each `proved require` has to stay here, since one in a helper isn't proved from the routes.
  fn rules(before: State, after: State, edit tx: Tx) {
    // A new table won't compile until it's listed here.
    State { investigations: _, traces: _, batches: _, discarded: _ } = after

    by_lead = tx.keeps_rule(
      "only its lead changes an investigation, except to leave it",
      is_by_lead(before, after, tx.user_id),
    )
    proved require by_lead

    by_team = tx.keeps_rule(
      "only its team changes an investigation's traces",
      is_by_team(before, after, tx.user_id),
    )
    proved require by_team

    none_left = tx.keeps_rule(
      "an investigation's traces are deleted with it",
      leaves_no_traces(before, after),
    )
    proved require none_left

    spared = spares_teams(before, after, tx)
    tx.guard_rule("an investigation that has a teammate outlasts its lead's account", spared)

    new_version = gives_new_versions(before, after)
    tx.guard_rule("a trace that changes gets a version of its own", new_version)

    is_whole =
      tx.keeps_rule("a trace is saved with all of its batches", saves_every_batch(before, after))
    proved require is_whole

    untouched = leaves_batches_alone(before, after)
    tx.guard_rule(
      "a batch arrives with its trace, and is left alone while that's stored",
      untouched,
    )

    only_dead = discards_no_live_version(before, after)
    tx.guard_rule("a stored trace's version is never discarded", only_dead)

    is_queued = queues_removed_batches(before, after)
    tx.guard_rule("a removed trace's version is discarded until its batches are gone", is_queued)

    // These rules are proved too, from a fact about rows that the change may not have read.
    if not tx.skips_proof {
      proved require if before.is_valid() { new_version }
      proved require if before.is_valid() { untouched }
      proved require if before.is_valid() { only_dead }
      proved require if before.is_valid() { is_queued }
      proved require if before.is_valid() { after.is_valid() }
    }

    guard_limits(before, after, edit tx)
  }
}

fn is_by_lead(before: State, after: State, member: Str) -> Bool {
  after.investigations.all_changes(before.investigations, (_, was, now) => {
    may_change(member, was, now)
  })
}

// `was` is none for a new investigation, and `now` is none for one that's deleted.
fn may_change(member: Str, was: Investigation?, now: Investigation?) -> Bool {
  match (was, now) {
    (some(first), some(second)) if first.lead == member => second.lead == member
    (some(first), some(second)) => {
      second == Investigation { ..first, teammates: first.teammates.filter(it => it != member) }
    }
    (some(only), none) | (none, some(only)) => only.lead == member
    (none, none) => true
  }
}

fn is_by_team(before: State, after: State, member: Str) -> Bool {
  after.traces.all_changes(before.traces, ((id, _), _, now) => {
    before.investigation_for(member, id) is not none and (now is none or now?.owner == id)
  })
}

fn leaves_no_traces(before: State, after: State) -> Bool {
  after.investigations.all_changes(before.investigations, (id, _, now) => {
    now is not none or after.traces.count_under(id) == 0
  })
}

fn spares_teams(before: State, after: State, tx: Tx) -> Bool {
  after.investigations.all_changes(before.investigations, (_, was, now) => {
    (some(deleted), none) = (was, now) else return true
    tx.members.get(deleted.lead) is not none or not deleted.has_teammate(tx)
  })
}

// The cache goes by version, so a trace that changed and kept its version would be stale there.
fn gives_new_versions(before: State, after: State) -> Bool {
  after.traces.all_changes(before.traces, (_, _, now) => is_absent_or(now, trace => {
    not before.is_live(trace.version)
      and after.count_traces_with(trace.version) == 1
      and not after.discarded.has(trace.version)
  }))
}

fn saves_every_batch(before: State, after: State) -> Bool {
  after.traces.all_changes(before.traces, (_, _, now) => {
    is_absent_or(now, trace => after.batches.count_under(trace.version) == trace.batch_count())
  })
}

fn leaves_batches_alone(before: State, after: State) -> Bool {
  after.batches.all_changes(before.batches, ((version, _), _, now) => {
    if now is none {
      not after.is_live(version)
    } else {
      after.is_live(version) and not before.is_live(version)
    }
  })
}

fn discards_no_live_version(before: State, after: State) -> Bool {
  after.discarded.all_changes(before.discarded, (version, _, now) => {
    now is none or not after.is_live(version)
  })
}

fn queues_removed_batches(before: State, after: State) -> Bool {
  is_queued = after.traces.all_changes(before.traces, (_, was, _) => {
    is_absent_or(was, trace => after.discarded.has(trace.version))
  })

  is_swept = after.discarded.all_changes(before.discarded, (version, _, now) => {
    now is not none or after.batches.count_under(version) == 0
  })

  is_queued and is_swept
}

// Whether there's no such row, or else its trace `passes`. This reads any team's trace, so a claim
// in main.stet keeps it to the rules.
fn is_absent_or(row: Private<Trace>?, passes: fn(Trace) -> Bool) -> Bool {
  stored = row else return true
  passes(stored.read(private_rows.read_as(stored.owner)) else return false)
}

fn guard_limits(before: State, after: State, edit tx: Tx) {
  var edits = 0
  is_small = after.investigations.all_changes(before.investigations, (_, _, _) => {
    edits += 1
    edits <= max_edits_per_change
  })

  tx.guard_rule("a change edits at most 100 investigations", is_small)

  tx.guard_rule(
    "a member leads at most 1,000 investigations",
    after.investigations.count_by(it => it.lead, tx.user_id) <= 1_000,
    message: "You lead too many investigations.",
  )

  tx.guard_rule(
    "a lead has at most 100 teammates in an investigation",
    after.investigations.all_new_values(
      before.investigations,
      it => it.teammates.size,
      n => n <= 100,
    ),
    message: "The team is full.",
  )
}
