import tasks
import time
import server/scenarios { Reply, kill, start }
import ./scenes {
  add_paddock, add_platform, ago, manager, TestCrossing, TestPlatform, with_server, worker,
}

with scenarios

fn platform_in_north() -> TestPlatform {
  add_paddock("north")
  add_platform("north")
}

fn last_seen(tag: Str) -> Moment? {
  time.parse(worker().get("/animals/{tag}").text_at("last_seen.at"))
}

test "a crossing is a sighting, whatever its weight" {
  with_server(() => {
    platform = platform_in_north()
    for number, kg in ["312.25", "0", "-40", "9000", "1e300", "null"] {
      crossing = "\{\"tag\":\"982 {number}\",\"at\":\"{ago(1h)}\",\"kg\":{kg}}"
      body = "\{\"from\":\"{ago(2h)}\",\"to\":\"{ago(0s)}\",\"crossings\":[{crossing}]}"
      expect platform.client.post("/reports", body).int_at("saved") == 1
      expect last_seen("982{number}") == ago(1h)
    }
  })
}

test "a crossing with no tag doesn't hold up the others" {
  with_server(() => {
    crossings = ["", "??", "A"].map(tag => TestCrossing { tag, at: ago(1h), kg: 300.0 })
    receipt = platform_in_north().report(ago(2h), ago(0s), crossings)
    expect receipt.body == `{"saved":1,"repeated":0,"without_tag":2}`
  })
}

test "a late report doesn't turn back the last sighting, and both survive a crash" {
  with_server(() => {
    platform = platform_in_north()
    platform.send([TestCrossing { tag: "A", at: ago(1h), kg: 300.0 }])
    late = [TestCrossing { tag: "A", at: ago(30h), kg: 299.0 }]
    platform.send(late)
    kill()
    start([])
    expect last_seen("A") == ago(1h)
    expect platform.report(ago(31h), ago(29h), late).int_at("repeated") == 1
  })
}

test "a report whose times can't be right is refused whole" {
  with_server(() => {
    platform = platform_in_north()
    crossings = [TestCrossing { tag: "A", at: ago(1h), kg: 300.0 }]
    expect platform.report(ago(2h), ago(-1h), crossings).text_at("error") == "future"
    expect platform.report(Moment.epoch(), ago(0s), crossings).text_at("error") == "unset_clock"
    expect platform.report(ago(3h), ago(2h), crossings).status() == 400
    expect platform.report(ago(1h), ago(2h), []).status() == 400
    expect worker().get("/animals/A").status() == 404
  })
}

test "only a platform in service may report" {
  with_server(() => {
    platform = platform_in_north()
    expect TestPlatform { id: "", client: manager() }.report(ago(1h), ago(0s), []).status() == 401
    expect platform.report(ago(1h), ago(0s), []).status() == 200
    expect manager().post("/platforms/{platform.id}/retire", "").status() == 200
    expect platform.report(ago(1h), ago(0s), []).status() == 401
  })
}

fn report_hour(platform: TestPlatform, hour: Int) -> Reply {
  at = ago(1h * hour)
  platform.report(at - 1h, at, [TestCrossing { tag: "A", at, kg: 300.0 }])
}

test "whatever fails, acknowledged crossings are kept, and retries save each one once" {
  set_time_limit(120s)
  with_server(() => {
    platform = platform_in_north()
    replies = simulate(() => tasks.map_index(3, hour => report_hour(platform, hour)))
    for hour, reply in replies {
      retry = report_hour(platform, hour)
      expect retry.int_at("saved") + retry.int_at("repeated") == 1
      if reply.end is :status(200) { expect retry.int_at("repeated") == 1 }
    }

    expect last_seen("A") == ago(0s)
  })
}
