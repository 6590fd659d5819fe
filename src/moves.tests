import tasks
import server/scenarios
import ./scenes {
  add_paddock, add_platform, ago, move, sell, tags_in, TestCrossing, with_server, worker,
}

with scenarios

fn with_paddocks(scene: fn()) {
  with_server(() => {
    for name in ["north", "south"] { add_paddock(name) }
    scene()
  })
}

test "moves count in the order that they happened, not the order that they were posted" {
  with_paddocks(() => {
    move(["A", "B"], "south", ago(1h))
    move(["A", "C"], "north", ago(5h))
    expect tags_in("south") == ["A", "B"] and tags_in("north") == ["C"]
    shown = worker().get("/animals/a")
    expect shown.text_at("moves.0.to") == "north" and shown.text_at("moves.1.by") == "will"
  })
}

test "a whole mob is moved, with those that were only seen there and without those that were sold" {
  with_paddocks(() => {
    move(["A", "B"], "north", ago(9h))
    add_platform("north").send([TestCrossing { tag: "C", at: ago(5h), kg: 300.0 }])
    sell(["B"], ago(2h))
    expect worker().post("/moves", `{"from":"north","to":"south"}`).int_at("head") == 2
    expect tags_in("south") == ["A", "C"] and tags_in("north").is_empty()
    expect worker().get("/animals/B").json_at("paddock") == "null"
    expect worker().get("/animals").int_at("animals.size") == 2
  })
}

test "when two workers move the same mob at once, only one of them does" {
  with_paddocks(() => {
    move(["A", "B"], "north", ago(9h))
    statuses = simulate(only: [], () => {
      tasks.map_index(2, _ => worker().post("/moves", `{"from":"north","to":"south"}`).status())
    })

    expect statuses.sorted() == [201, 409]
  })
}

test "a mistaken move is undone, along with a mistyped tag" {
  with_paddocks(() => {
    move(["A"], "north", ago(9h))
    moved = worker().post("/moves", `{"tags":["a","A","TYPO"],"to":"south"}`)
    expect moved.int_at("head") == 2 and moved.json_at("new_tags") == `["TYPO"]`
    expect worker().delete("/moves/{moved.text_at("id")}").status() == 204
    expect worker().delete("/moves/{moved.text_at("id")}").status() == 404
    expect tags_in("north") == ["A"] and worker().get("/animals/TYPO").status() == 404
  })
}

test "a move that isn't clear is refused whole" {
  with_paddocks(() => {
    for body in [
      `{"to":"south"}`,
      `{"tags":["A"]}`,
      `{"tags":[],"to":"south"}`,
      `{"tags":["A","?"],"to":"south"}`,
      `{"tags":["A"],"from":"north","to":"south"}`,
      `{"tags":["A"],"to":"south","left":"sold"}`,
      `{"tags":["A"],"to":"south","at":"2030-01-01T00:00:00Z"}`,
    ] {
      expect worker().post("/moves", body).status() == 400
    }

    expect worker().post("/moves", `{"tags":["A"],"to":"east"}`).status() == 422
    expect worker().get("/animals/A").status() == 404
  })
}

test "the herd is listed in pages" {
  with_paddocks(() => {
    move(["A", "B", "C"], "north", ago(1h))
    cursor = worker().get("/animals?limit=2").text_at("next")
    rest = worker().get("/animals?limit=2&cursor={cursor}")
    expect rest.text_at("animals.0.tag") == "C" and rest.json_at("next") == "null"
  })
}
