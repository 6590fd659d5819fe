import json
import tasks
import server/scenarios
import ./scenes {
  add_paddock, add_platform, ago, column, daily, listed, manager, move, moves_of, on_day, sell,
  tags_in, TestCrossing, with_server, with_watched_paddocks, worker,
}

with scenarios

fn with_paddocks(scene: fn()) {
  with_server(() => {
    for name in ["north", "south"] { add_paddock(name) }
    scene()
  })
}

test "moves count in the order that they happened, not the order that they were posted" {
  with_paddocks(() => {
    move(["A", "B"], "south", ago(1h))
    move(["A", "C"], "north", ago(5h))
    expect tags_in("south") == ["A", "B"] and tags_in("north") == ["C"]
    shown = worker().get("/animals/a")
    expect shown.text_at("moves.0.to") == "north" and shown.text_at("moves.1.by") == "will"
  })
}

test "a whole mob is moved, with those that were only seen there and without those that were sold" {
  with_paddocks(() => {
    move(["A", "B"], "north", ago(9h))
    add_platform("north").send([TestCrossing { tag: "C", at: ago(5h), kg: 300.0 }])
    sell(["B"], ago(2h))
    expect worker().post("/moves", `{"from":"north","to":"south"}`).int_at("head") == 2
    expect tags_in("south") == ["A", "C"] and tags_in("north").is_empty()
    expect worker().get("/animals/B").json_at("paddock") == "null"
    expect worker().get("/animals").int_at("animals.size") == 2
  })
}

test "when two workers move the same mob at once, only one of them does" {
  with_paddocks(() => {
    move(["A", "B"], "north", ago(9h))
    statuses = simulate(only: [], () => {
      tasks.map_index(2, _ => worker().post("/moves", `{"from":"north","to":"south"}`).status())
    })

    expect statuses.sorted() == [201, 409]
  })
}

test "a mistaken move is undone, along with a mistyped tag" {
  with_paddocks(() => {
    move(["A"], "north", ago(9h))
    moved = worker().post("/moves", `{"tags":["a","A","TYPO"],"to":"south"}`)
    expect moved.int_at("head") == 2 and moved.json_at("new_tags") == `["TYPO"]`
    expect worker().delete("/moves/{moved.text_at("id")}").status() == 204
    expect worker().delete("/moves/{moved.text_at("id")}").status() == 404
    expect tags_in("north") == ["A"] and worker().get("/animals/TYPO").status() == 404
  })
}

test "two mobs can swap paddocks at one time only by way of a third" {
  with_watched_paddocks((_, _) => {
    add_paddock("lane")
    move(["A"], "north", on_day(-30))
    move(["B"], "south", on_day(-30))
    direct = [("north", "south"), ("south", "north")].map(
      ((from, to)) => scenes.move_mob(from, to, on_day(-5))
    )
    expect direct.map(moved => moved.int_at("head")) == [1, 2] and tags_in("north") == ["A", "B"]

    for moved in direct { scenes.undo(moved) }
    for (from, to) in [("north", "lane"), ("south", "north"), ("lane", "south")] {
      expect scenes.move_mob(from, to, on_day(-5)).int_at("head") == 1
    }

    expect tags_in("south") == ["A"] and tags_in("north") == ["B"]
    grazings = manager().get("/grazings")
    expect column(grazings, "paddocks", "paddock") == ["lane", "north", "south"]
    expect [0, 1, 2].map(index => grazings.int_at("paddocks.{index}.grazings.size")) == [0, 1, 1]
  })
}

test "a death that's posted twice with one idempotency key is one move, which can be undone" {
  with_watched_paddocks((north, _) => {
    north.send(daily("A", -20, -6))
    death = json.object().put("tags", ["A"]).put("left", "died").put("at", on_day(-5)).finish()
    phone = worker().with_header("idempotency-key", "a-has-died")
    (first, again) = (phone.post("/moves", death), phone.post("/moves", death))
    expect first.status() == 201 and again.status() == 201 and again.body == first.body

    expect worker().get("/animals/A").json_at("paddock") == "null"
    expect moves_of("A", "left") == ["died"] and moves_of("A", "by") == ["will"]
    expect worker().get("/animals/A/curve").int_at("days.size") == 15
    expect listed("overdue").is_empty() and listed("unknown").is_empty()

    scenes.undo(first)
    expect listed("overdue") == ["A"]
  })
}

test "a move that isn't clear is refused whole" {
  with_paddocks(() => {
    for body in [
      `{"to":"south"}`,
      `{"tags":["A"]}`,
      `{"tags":[],"to":"south"}`,
      `{"tags":["A","?"],"to":"south"}`,
      `{"tags":["A"],"from":"north","to":"south"}`,
      `{"tags":["A"],"to":"south","left":"sold"}`,
      `{"tags":["A"],"to":"south","at":"2030-01-01T00:00:00Z"}`,
    ] {
      expect worker().post("/moves", body).status() == 400
    }

    expect worker().post("/moves", `{"tags":["A"],"to":"east"}`).status() == 422
    expect worker().get("/animals/A").status() == 404
  })
}

test "the herd is listed in pages" {
  with_paddocks(() => {
    move(["A", "B", "C"], "north", ago(1h))
    cursor = worker().get("/animals?limit=2").text_at("next")
    rest = worker().get("/animals?limit=2&cursor={cursor}")
    expect rest.text_at("animals.0.tag") == "C" and rest.json_at("next") == "null"
  })
}
