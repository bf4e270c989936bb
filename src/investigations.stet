// The routes for investigations, their teams and their timeouts.
import error
import json { Json }
import server/http { Created, Reply, Request, Response, SignedIn }
import server/verbs { Verbs }
import ./access
import ./listings { ListQuery }
import ./state { database, Title }
import ./timeouts { TimeoutMs }

pub fn add_routes(edit router: http.Router<Text>) {
  router.write("POST /investigations", start)
  router.read("GET /investigations", list)
  router.read("GET /investigations/:id", show)
  router.write("DELETE /investigations/:id", delete)
  router.write("PUT /investigations/:id/team/:member", add_teammate)
  router.write("DELETE /investigations/:id/team/:member", remove_teammate)
  router.write("PUT /investigations/:id/timeout", set_timeout)
  router.write("DELETE /investigations/:id/timeout", remove_timeout)
}

data NewInvestigation is Json { title: Title }
data Heading is Json { id: Text, title: Text }

fn start(caller: SignedIn<Text>, request: Request, new: NewInvestigation) -> Response {
  database.write(request, caller, (state, tx) => {
    id = state.start_investigation(edit tx, new.title)
    Created(Heading { id, title: new.title }).respond()
  })
}

data Listing { investigations: List<Heading>, next: Text? }
Listing is Json { writes_null = true }

fn list(caller: SignedIn<Text>, request: Request, query: ListQuery) -> Listing {
  page = database.read(request, state => state.titles_for(caller.id, query.from, query.limit))
  Listing {
    investigations: page.items.map(((id, title)) => Heading { id, title }),
    next: page.next,
  }
}

type Role = lead | teammate
data Person { name: Text, role: Role }
data Details { id: Text, title: Text, team: List<Person>, timeout_ms: TimeoutMs? }
Details is Json { writes_null = true }

fn show(caller: SignedIn<Text>, request: Request, id: Str) -> Details {
  investigation =
    database.read(request, state => access.viewer_for(state, caller, id).investigation)
  members = database.members()

  // Someone who has just deleted their account has no name, and is about to be taken off the team.
  team = ([investigation.lead] + investigation.teammates).filter_map(member => Person {
    name: (try members.get(member)).name,
    role: if member == investigation.lead { :lead } else { :teammate },
  })

  Details { id, title: investigation.title, team, timeout_ms: investigation.timeout_ms }
}

fn delete(caller: SignedIn<Text>, request: Request, id: Str) -> Response {
  database.write(request, caller, (state, tx) => {
    access.writer_for(state, tx, id).require_lead()
    state.remove_investigation(tx, id)
    http.empty(204)
  })
}

// `member` is the name that they log in with.
fn add_teammate(caller: SignedIn<Text>, request: Request, id: Str, member: Str) -> Response {
  database.write(request, caller, (state, tx) => {
    access.writer_for(state, tx, id).require_lead()
    state.add_teammate(id, error.found(tx.members.by_name(member)).id)
    http.empty(204)
  })
}

fn remove_teammate(caller: SignedIn<Text>, request: Request, id: Str, member: Str) -> Response {
  database.write(request, caller, (state, tx) => {
    viewer = access.writer_for(state, tx, id)
    leaver = error.found(tx.members.by_name(member)).id
    if not viewer.investigation.includes(leaver) { fail error.not_found() }

    viewer.permit_removal_of(leaver)
    state.remove_teammate(id, leaver)
    http.empty(204)
  })
}

data NewTimeout is Json { timeout_ms: TimeoutMs }

// Anyone but the lead is refused before the body is read.
fn set_timeout(
  caller: SignedIn<Text>,
  request: Request,
  id: Str,
  new: http.Later<NewTimeout>,
) -> Response {
  database.write(request, caller, (state, tx) => {
    access.writer_for(state, tx, id).require_lead()
    state.set_timeout(id, new.read().timeout_ms)
    http.empty(204)
  })
}

fn remove_timeout(caller: SignedIn<Text>, request: Request, id: Str) -> Response {
  database.write(request, caller, (state, tx) => {
    access.writer_for(state, tx, id).require_lead()
    state.set_timeout(id, none)
    http.empty(204)
  })
}
