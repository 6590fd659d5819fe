import tasks
import server/access_test { Customer }
import server/request_search
import server/scenarios {
  anonymous, as_user, checkpoint, count_writes_containing, fill_in_path, run_command, served_routes,
  set_disk_fault, wait,
}
import server/two_worlds
import ./main
import ./scenes {
  add_paddock, add_paddock_and_platform, add_platform, ago, daily, manager, move, TestCrossing,
  TestPlatform, with_north, with_server, worker,
}

with scenarios

const for_managers: List<Text> = [
  "POST /paddocks",
  "POST /platforms",
  "POST /platforms/:id/retire",
  "POST /platforms/:id/discard",
  "DELETE /discards/:id",
  "GET /gain",
  "GET /grazings",
  "GET /sale-dates",
]

// This finds the routes by itself, so it covers any that are added.
test "each route admits just the callers that it's for" {
  with_server(() => {
    add_paddock("north")
    platform = add_platform("north").client
    forger = as_user("forger").with_header("authorization", "Bearer [REDACTED]")
    for (method, pattern) in served_routes() {
      if pattern == "/healthz" { continue }
      route = "{method} {pattern}"
      path = fill_in_path(pattern, ["x"])[0]
      admitted = [anonymous(), forger, platform, worker(), manager()].map(client => {
        client.call(method, path, "").status() is not 401 | 403
      })

      is_report = route == "POST /reports"
      expect admitted
        == [false, false, is_report, not is_report and not for_managers.has(route), not is_report]
    }
  })
}

test "neither a stranger nor a platform can learn what another platform saw, or what was moved" {
  is_report = each(true, false)
  two_worlds.run(with_server, worlds => {
    add_paddock("north")
    (ours, other) = (add_platform("north"), add_platform("north"))
    crossings = [TestCrossing { tag: "A", at: ago(1h), kg: 300.0 }]
    _ = worlds.secretly(owner: worker(), outsiders: [other.client, anonymous()], () => {
      if is_report {
        ours.report(ago(2h), ago(0s), crossings)
      } else {
        worker().post("/moves", `{"tags":["A"],"to":"north"}`)
      }
    })

    expect other.report(ago(2h), ago(0s), crossings).status() == 200
    for outsider in [other.client, anonymous()] {
      expect outsider.post("/moves", `{"from":"north","left":"sold"}`).status() == 401
    }
  })
}

test "no key or token is logged or written to disk" {
  with_server(() => {
    since = checkpoint()
    add_paddock("north")
    added = manager()
      .with_header("idempotency-key", "first-platform")
      .post("/platforms", `{"name":"trough","paddock":"north"}`)
    key = added.text_at("key")
    client = as_user("trough").with_header("authorization", "Bearer {key}")
    TestPlatform { id: "", client }.send(daily("A", -3, 0, 300.0, 1.0, hour: 8))
    move(["A"], "north", ago(0s))
    for secret in [key, "the-managers-long-token", "the-workers-long-token"] {
      expect since.places_reached(secret).is_empty() and count_writes_containing(secret) == 0
    }
  })
}

test "a report that's under way when its platform is retired saves nothing" {
  with_north(platform => {
    set_disk_fault(:slow(4s))  // The report signs in while the retirement is still being saved.
    statuses = tasks.map_index(2, task => {
      if task == 1 {
        return manager().post("/platforms/{platform.id}/retire", "").status()
      }

      wait(1s)
      platform.report(ago(2h), ago(0s), daily("A", 0, 0, 300.0, 1.0, hour: 8)).status()
    })

    expect statuses == [401, 200] and worker().get("/animals/A").status() == 404
  })
}

test "the server won't start if a worker's token would also make them a manager" {
  scenarios.run(main.main, autostart: false, () => {
    token = "one-long-token-for-both"
    ran = run_command("MANAGER_TOKENS=meg:{token} WORKER_TOKENS=will:{token}")
    expect ran.exit_code == 2 and ran.stderr.contains("overlaps")
  })
}

fn set_up_paddock(name: Str) -> Customer {
  platform = add_paddock_and_platform(name)
  platform.send(daily(name, -15, 0, 300.0, 1.0, hour: 8))
  move([name], name, ago(5h))
  Customer { people: [manager(), worker(), platform.client] }
}

test "no sequence of requests breaks a rule, panics or gets a 500" (seed: request_search.Seed) {
  set_time_limit(5m)
  request_search.run(with_server, seed, set_up_paddock)
}
