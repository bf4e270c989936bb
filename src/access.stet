// Who may do what. Everyone on an investigation's team may work with its traces, and only its lead
// may change the team or delete it.
import error
import server/http
import ./state { Investigation, State }

// A caller who is on an investigation's team. It can't be saved, so each request makes its own.
pub check Viewer { pub readonly investigation: Investigation, member: Text }

// Anyone else gets 404, as if there were no such investigation.
pub fn viewer_for(state: State, caller: http.SignedIn<Text>, id: Str) -> Viewer {
  Viewer { investigation: error.found(state.investigation_for(caller.id, id)), member: caller.id }
}

pub fn Viewer.require_lead(self) {
  if @member != @investigation.lead {
    fail error.forbidden("only the investigation's lead may do that", code: "not_lead")
  }
}

// Anyone may leave a team, apart from its lead.
pub fn Viewer.permit_removal_of(self, member: Str) {
  if member != @member { @require_lead() }
  if member == @investigation.lead {
    fail error.conflict("the lead can't leave the investigation", code: "is_lead")
  }
}
