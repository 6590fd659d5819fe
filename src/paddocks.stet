// The routes for paddocks.
import error
import json { Json }
import server/http { Created, Reply, Request, Response }
import server/verbs { Verbs }
import ./access { Manager, Worker }
import ./state { database, Paddock, PaddockName }

pub fn add_routes(edit router: http.Router<Text>) {
  router.write("POST /paddocks", add)
  router.read("GET /paddocks", list)
}

data NewPaddock is Json { name: PaddockName }

fn add(manager: Manager, request: Request, new: NewPaddock) -> Response {
  database.write(request, manager.caller, (state, tx) => {
    if state.paddocks.has(new.name) { fail error.conflict("that name is taken", code: "taken") }
    state.paddocks.insert(new.name, Paddock { added_at: tx.now })
    Created(new).respond()
  })
}

data Paddocks is Json { paddocks: List<Text> }

fn list(_: Worker, request: Request) -> Paddocks {
  Paddocks { paddocks: database.read(request, state => state.paddocks.all().keys()) }
}
