// What the proofs of `State.rules` need to know about each edit.
part of state

// Whether no trace or batch has changed since `before`, except that some traces were removed and
// their versions discarded.
spec fn State.only_removes_traces(self, before: State) -> Bool {
  identical(@batches, before.batches)
    and every key: (Text, Text) {
      identical(@traces.row(key), before.traces.row(key))
        or (@traces.row(key) is none
          and before.version_at(key) is some(version)
          and @discarded.row(version) is not none)
    }
    and every version: Text {
      @discarded.row(version) == before.discarded.row(version)
        or (before.discarded.row(version) is none
          and any key: (Text, Text) { before.version_at(key) == version })
    }
}

pub proof fn new_state_is_valid() { claim State {}.is_valid() }

// Whether no trace or batch had `version` before, and every other batch is unchanged.
spec fn State.only_adds_batches_of(self, version: Str, before: State) -> Bool {
  every key: (Text, Text) { before.version_at(key) != version } and every key: (Text, Int) {
    if key.0 == version {
      before.batches.row(key) is none
    } else {
      identical(@batches.row(key), before.batches.row(key))
    }
  }
}
