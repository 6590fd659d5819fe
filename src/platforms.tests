import server/scenarios { day, wait }
import ./scenes { add_paddock, add_platform, ago, manager, with_north, with_server, worker }

with scenarios

test "a platform is listed without its key" {
  with_server(() => {
    add_paddock("north")
    added = manager().post("/platforms", `{"name":"Trough 1","paddock":"north"}`)
    expect added.status() == 201
    listed = worker().get("/platforms")
    expect listed.text_at("platforms.0.name") == "Trough 1"
    expect listed.json_at("platforms.0.retired_at") == "null"
    expect not listed.contains(added.text_at("key"))
  })
}

test "a platform needs a known paddock, and a start that has come" {
  with_server(() => {
    add_paddock("north")
    lost = manager().post("/platforms", `{"name":"a","paddock":"south"}`)
    expect lost.status() == 422 and lost.text_at("error") == "no_such_paddock"
    early = `{"name":"a","paddock":"north","since":"2030-01-01T00:00:00Z"}`
    expect manager().post("/platforms", early).status() == 400
  })
}

test "a platform's key doesn't open the people's routes" {
  with_server(() => {
    add_paddock("north")
    expect add_platform("north").client.get("/paddocks").status() == 401
  })
}

test "retiring a platform again keeps the first time" {
  with_server(() => {
    add_paddock("north")
    path = "/platforms/{add_platform("north").id}/retire"
    retired_at = manager().post(path, "").text_at("retired_at")
    wait(day)
    expect manager().post(path, "").text_at("retired_at") == retired_at
  })
}

test "the list shows how far each platform's reports have got" {
  with_north(platform => {
    expect worker().get("/platforms").json_at("platforms.0.watched_until") == "null"
    platform.watch(ago(2h), ago(1h))
    platform.watch(ago(9h), ago(8h))
    expect worker().get("/platforms").text_at("platforms.0.watched_until") == "{ago(1h)}"
  })
}
