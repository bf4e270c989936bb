// Who may do what. Everyone on an investigation's team may work with its traces, and only its lead
// may change its team or its timeout, or delete it.
import error
import server/http
import server/private_rows { Private, Reader }
import server/saved_state { Tx }
import ./state { batch_size, Investigation, State, Trace }
import ./traces { Message }

// A caller who is on an investigation's team. It can't be saved, so each request makes its own.
pub check Viewer { pub readonly investigation: Investigation, member: Text, reader: Reader }

// Anyone else gets 404, as if there were no such investigation.
pub fn viewer_for(state: State, caller: http.SignedIn<Text>, id: Str) -> Viewer {
  claim succeeds == state.is_on_team(caller.id, id)
  claim if succeeds { result.reader.owner == id }

  investigation = error.found(state.investigation_for(caller.id, id))
  Viewer { investigation, member: caller.id, reader: private_rows.read_as(id) }
}

// The same inside a change, for the member that `State.rules` will judge it by.
pub fn writer_for(state: State, tx: Tx, id: Str) -> Viewer {
  claim succeeds == state.is_on_team(tx.user_id, id)
  claim if succeeds { result.reader.owner == id }

  investigation = error.found(state.investigation_for(tx.user_id, id))
  Viewer { investigation, member: tx.user_id, reader: private_rows.read_as(id) }
}

// Returns none for another investigation's row.
pub fn Viewer.read<T: Copy + Owned>(self, stored: Private<T>) -> T? {
  claim (result is not none) == (stored.owner == @reader.owner)

  stored.read(@reader)
}

pub fn Viewer.trace(self, state: State, name: Str) -> Trace {
  claim if succeeds {
    identical(state.trace_at((@reader.owner, name)), some(result))
  }

  error.found(@read(error.found(state.traces.get((@reader.owner, name)))))
}

pub fn Viewer.messages(self, state: State, name: Str) -> List<Message> {
  // They are the messages that `put_trace` was given, in the same order.
  claim every uploaded: List<Message> {
    if state.holds_messages(@reader.owner, name, uploaded) { succeeds and result == uploaded }
  }

  trace = @trace(state, name)
  var messages = List<Message>()
  for position in 0..trace.batch_count() {
    invariant every uploaded: List<Message> {
      if state.holds_messages(@reader.owner, name, uploaded) {
        messages == uploaded[..min(position * batch_size, uploaded.size)]
      }
    }

    stored =
      state.batches.get((trace.version, position)) else panic("a trace has all of its batches")
    batch = @read(stored) else panic("a trace and its batches have the same owner")
    messages.extend(batch.messages)
  }

  // A report on part of a trace would show orphans that aren't there.
  if messages.size != trace.message_count { panic("a trace has all of its messages") }
  messages
}

pub fn Viewer.require_lead(self) {
  if @member != @investigation.lead {
    fail error.forbidden("only the investigation's lead may do that", code: "not_lead")
  }
}

// Anyone may leave a team, apart from its lead.
pub fn Viewer.permit_removal_of(self, member: Str) {
  if member != @member { @require_lead() }
  if member == @investigation.lead {
    fail error.conflict("the lead can't leave the investigation", code: "is_lead")
  }
}
