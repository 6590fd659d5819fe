import server/access_test { Customer }
import server/request_search
import server/scenarios { anonymous, as_user, fill_in_path, served_routes }
import ./scenes { add_paddock, add_platform, growing, manager, move, ago, with_server, worker }

with scenarios

const for_managers: List<Text> = [
  "POST /paddocks",
  "POST /platforms",
  "POST /platforms/:id/retire",
  "GET /gain",
  "GET /sale-dates",
]

// This finds the routes by itself, so it covers any that are added.
test "each route admits just the callers that it's for" {
  with_server(() => {
    add_paddock("north")
    platform = add_platform("north").client
    forger = as_user("forger").with_header("authorization", "Bearer [REDACTED]")
    for (method, pattern) in served_routes() {
      if pattern == "/healthz" { continue }
      route = "{method} {pattern}"
      path = fill_in_path(pattern, ["x"])[0]
      admitted = [anonymous(), forger, platform, worker(), manager()].map(client => {
        client.call(method, path, "").status() is not 401 | 403
      })

      is_report = route == "POST /reports"
      expect admitted
        == [false, false, is_report, not is_report and not for_managers.has(route), not is_report]
    }
  })
}

fn set_up_paddock(name: Str) -> Customer {
  add_paddock(name)
  platform = add_platform(name)
  platform.send(growing(name, 300.0, 1.0, 15, 0))
  move([name], name, ago(5h))
  Customer { people: [manager(), worker(), platform.client] }
}

test "no sequence of requests breaks a rule, panics or gets a 500" (seed: request_search.Seed) {
  set_time_limit(5m)
  request_search.run(with_server, seed, set_up_paddock)
}
