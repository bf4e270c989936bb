// Proves that a refusal tells nothing to someone outside a team. Nothing calls this code.
import error
import server/http
import server/saved_state { Tx }
import ./access
import ./state { State }

// Every route below /investigations/:id begins with one of these two checks.
fn refusal_to_read(state: State, caller: http.SignedIn<Text>, id: Str) -> error.Error? {
  _ = access.viewer_for(state, caller, id) catch refusal { return refusal }
  none
}

fn refusal_to_write(state: State, tx: Tx, id: Str) -> error.Error? {
  _ = access.writer_for(state, tx, id) catch refusal { return refusal }
  none
}

// An outsider is refused in the same way whatever is stored, so they can't tell what traces an
// investigation has, or whether it exists.
pub proof fn outsiders_learn_nothing(
  one: State,
  other: State,
  caller: http.SignedIn<Text>,
  tx: Tx,
  id: Str,
) {
  claim if not one.is_on_team(caller.id, id) and not other.is_on_team(caller.id, id) {
    refusal_to_read(one, caller, id) is some(refusal)
      and identical(refusal_to_read(other, caller, id), some(refusal))
  }

  claim if not one.is_on_team(tx.user_id, id) and not other.is_on_team(tx.user_id, id) {
    refusal_to_write(one, tx, id) is some(refusal)
      and identical(refusal_to_write(other, tx, id), some(refusal))
  }
}
