// The stored data, and the rules that every change to it has to follow.
import server/saved_state { Tx }
import server/store

pub type Title = Text where 1 <= it.char_count() <= 200

// `lead` is the id of the member who started it.
pub data Investigation { title: Title, lead: Text }

data InvestigationIndexes { lead: store.Index<Text> }

InvestigationIndexes is store.Indexes<Text, Investigation> {
  fn add_keys(edit self, _id: Text, investigation: Investigation) { @lead.add(investigation.lead) }
}

pub type State {
  investigations: store.Table<Text, Investigation, store.InMemory, InvestigationIndexes> =
    store.Table(),
}

pub State is store.Tables

pub const database = saved_state.Database<State>.new()

// Returns the new investigation's id. Its lead is whoever the change is for.
pub fn State.start_investigation(edit self, edit tx: Tx, title: Title) -> Text {
  id = tx.new_id()
  @investigations.insert(id, Investigation { title, lead: tx.user_id })
  id
}

// Deletes what a removed member led. The library calls it as that member.
pub fn State.remove_member(edit self, edit tx: Tx, _member_id: Str) {
  State { investigations: _ } = self  // A new table won't compile until it's listed here.
  for id in @investigations.all_with_key(it => it.lead, tx.user_id).keys() {
    @investigations.remove(id)
  }
}

pub State is saved_state.Stored {
  keeps_members = true

  // This runs after every change, whichever route made it. If a rule is broken, nothing is saved.
  fn rules(before: State, after: State, edit tx: Tx) {
    State { investigations } = after  // A new table won't compile until it's listed here.

    by_lead = investigations.all_changes(before.investigations, (_, was, now) => {
      may_change(tx.user_id, was, now)
    })

    tx.guard_rule("only its lead changes an investigation", by_lead)

    tx.guard_rule(
      "a member leads at most 1,000 investigations",
      investigations.count_by(it => it.lead, tx.user_id) <= 1_000,
      message: "You lead too many investigations.",
    )
  }
}

// `was` is none for a new investigation, and `now` is none for one that's deleted.
fn may_change(member: Str, was: Investigation?, now: Investigation?) -> Bool {
  match (was, now) {
    (some(first), some(second)) => first.lead == member and second.lead == member
    (some(only), none) | (none, some(only)) => only.lead == member
    (none, none) => true
  }
}
