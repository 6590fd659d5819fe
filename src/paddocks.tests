import server/scenarios { anonymous, kill, start }
import ./scenes { add_paddock, manager, with_server, worker }

with scenarios

test "a paddock survives a crash, and its name can't be used again" {
  with_server(() => {
    add_paddock("north-bore")
    kill()
    start([])
    expect worker().get("/paddocks").json_at("paddocks") == `["north-bore"]`
    expect manager().post("/paddocks", `{"name":"north-bore"}`).status() == 409
  })
}

test "a paddock's name has one spelling" {
  with_server(() => {
    for name in ["", "North", "north bore", "a".repeat(65)] {
      expect manager().post("/paddocks", "\{\"name\":\"{name}\"}").status() == 400
    }
  })
}

test "only a manager adds a paddock" {
  with_server(() => {
    expect anonymous().post("/paddocks", `{"name":"north"}`).status() == 401
    expect worker().post("/paddocks", `{"name":"north"}`).status() == 403
  })
}
