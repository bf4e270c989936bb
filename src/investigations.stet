// The routes for investigations.
import json { Json }
import server/http { Created, Reply, Request, Response, SignedIn }
import server/verbs { Verbs }
import ./state { database, Title }

pub fn add_routes(edit router: http.Router<Text>) { router.write("POST /investigations", start) }

data NewInvestigation is Json { title: Title }
data Heading is Json { id: Text, title: Text }

fn start(caller: SignedIn<Text>, request: Request, new: NewInvestigation) -> Response {
  database.write(request, caller, (state, tx) => {
    id = state.start_investigation(edit tx, new.title)
    Created(Heading { id, title: new.title }).respond()
  })
}
