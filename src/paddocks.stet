// The routes for paddocks.
import error
import json { Json }
import server/http { Created, Reply, Request, Response }
import server/verbs { Verbs }
import ./access { Manager, Worker }
import ./state { database, Paddock, PaddockName, State }

pub fn add_routes(edit router: http.Router<Text>) {
  router.write("POST /paddocks", add)
  router.read("GET /paddocks", list)
}

// Refuses a request whose `field` names a paddock that hasn't been added.
pub fn check_exists(state: State, field: Str, name: Str) {
  if not state.paddocks.has(name) {
    fail error.with_field(error.new(422, "there's no such paddock", code: "no_such_paddock"), field)
  }
}

type PageSize = Int where 1 <= it <= 1_000

// A page of the animals that are on the station, or in one paddock.
pub data HerdPage { paddock: PaddockName?, cursor: Text = "", limit: PageSize = 200 }
pub HerdPage is http.Query

pub fn HerdPage.includes(self, paddock: Text?) -> Bool {
  paddock is some(name) and (@paddock else name) == name
}

data NewPaddock is Json { name: PaddockName }

fn add(manager: Manager, request: Request, new: NewPaddock) -> Response {
  database.write(request, manager.caller, (state, tx) => {
    if state.paddocks.has(new.name) { fail error.conflict("that name is taken", code: "taken") }
    state.paddocks.insert(new.name, Paddock { added_at: tx.now })
    Created(new).respond()
  })
}

data Paddocks is Json { paddocks: List<Text> }

fn list(_: Worker, request: Request) -> Paddocks {
  Paddocks { paddocks: database.read(request, state => state.paddocks.all().keys()) }
}
