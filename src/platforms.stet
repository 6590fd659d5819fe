// The routes that put a platform into service and take it out again.
import codec
import error
import format
import json { Json }
import server/auth
import server/http { Request, Response }
import server/verbs { Verbs }
import ./access { Manager, Worker }
import ./calendar
import ./discards { DiscardView }
import ./paddocks
import ./state { database, PaddockName, Platform, PlatformName, State }

pub fn add_routes(edit router: http.Router<Text>) {
  router.write("POST /platforms", add)
  router.read("GET /platforms", list)
  router.write("POST /platforms/:id/retire", retire)
}

data PlatformView {
  id: Text,
  name: Text,
  paddock: Text,
  since: Moment,
  retired_at: Moment?,
  watched_until: Moment?,
}

PlatformView is Json { writes_null = true }

fn view(state: State, id: Str, platform: Platform) -> PlatformView {
  PlatformView {
    id,
    name: platform.name,
    paddock: platform.paddock,
    since: platform.since,
    retired_at: platform.retired_at,
    watched_until: state.uptime.watched_until(id),
  }
}

data NewPlatform is Json { name: PlatformName, paddock: PaddockName, since: Moment? }

// The reply has the platform's key, which is never shown again.
fn add(manager: Manager, request: Request, new: NewPlatform) -> Response {
  key = auth.new_token()
  database.write(request, manager.caller, (state, tx) => {
    paddocks.check_exists(state, "paddock", new.paddock)
    since = new.since else tx.now
    calendar.check_past("since", since, tx.now)
    id = tx.new_id()
    platform = Platform {
      name: new.name,
      paddock: new.paddock,
      since,
      key_hash: codec.hex(key.hash),
    }

    state.platforms.insert(id, platform)
    http.json_of(201, view(state, id, platform)).with_token("key", key)
  })
}

data Listed { platform: format.Flat<PlatformView>, discards: List<DiscardView> }
data Platforms is Json { platforms: List<Listed> }

fn list(_: Worker, request: Request) -> Platforms {
  database.read(request, state => {
    platforms = state.platforms.all().map(row => Listed {
      platform: format.Flat(view(state, row.key(), row.value())),
      discards: discards.views(state, row.key()),
    })

    Platforms { platforms }
  })
}

fn retire(manager: Manager, request: Request, id: Str) -> Response {
  database.write(request, manager.caller, (state, tx) => {
    var platform = error.found(state.platforms.get(id))
    if platform.retired_at is none { platform.retired_at = tx.now }
    state.platforms.put(id, platform)
    http.json_of(200, view(state, id, platform))
  })
}
