// A herd is weighed for a season in the largest reports, and the server is killed. Its answers are
// then checked against what the cattle really did, and it's given many discards and the largest
// moves.
import json
import random
import time
import web
import ./calls {
  add_paddock, add_paddock_and_platform, Crossing, max_crossings, max_tags, move_tags, post_move,
  Report, send, tags_on, timed_get,
}
import ./cattle { largest_herd, tag, weigh }
import ./server { with_server, with_server_then_kill }

pub fn play(head: Int, days: Int, now: Moment) {
  began = now - 24h * days
  with_server_then_kill("season", manager => {
    graze(add_paddock_and_platform(manager, "north", began), head, began, now)
    Console.print("{head * days * 2} crossings took {Clock.now() - now}")
  })

  with_server("season", manager => {
    check_gains(manager, head, now)
    check_animals(manager, head)
    discard_everything(manager, head / 2, began, now)
    make_the_largest_move(manager)
    muster_for_a_year(manager, now)
  })
}

// Each animal crosses twice a day, except that the first stops three days before the end.
fn graze(platform: web.Client, head: Int, began: Moment, now: Moment) {
  var rng = random.new(1), report = Report { from: began, to: began, crossings: [] }
  for round in 0..(now - began) / 12h {
    for animal in 0..head {
      at = began + 12h * round + 12h * animal / head
      if animal == 0 and at > now - 72h { continue }
      report.crossings.push(Crossing {
        tag: tag(animal),
        at,
        kg: weigh(animal, F64(round) / 2.0, edit rng),
      })

      if report.crossings.size == max_crossings { send(platform, edit report, at) }
    }
  }

  send(platform, edit report, now)
}

// Each later period begins 13 days ago, so that the herd was weighed in both, however long they
// are.
fn check_gains(manager: web.Client, head: Int, now: Moment) {
  for days in [14, 90] {
    gain = timed_get(manager, "/gain?days={days}&to={time.date(now + 24h * (days - 14))}")
    rate = gain.at("paddocks").item(0).at("kg_per_day").float()
    if not (0.77 <= rate <= 0.83) { panic("the gain is {rate}, and not 0.8") }
    if gain.at("herd").at("head").int() != head { panic("some animals aren't in the gain") }
  }
}

fn check_animals(manager: web.Client, head: Int) {
  sales = timed_get(manager, "/sale-dates?sale_kg=700&limit=1000")
  on_track = sales.at("animals")
    .items()
    .map(each => each.at("status").text())
    .count(status => status == "on_track")
  if on_track * 100 < min(head, 1_000) * 99 { panic("only {on_track} animals are on track") }

  if tags_on(manager, "overdue") != ["982000000000000"] { panic("the wrong animals are overdue") }
  _ = timed_get(manager, "/animals/982000000000001/curve?from=2001-01-01")
}

// Many discards overlap to throw out all of the platform's readings, and are then undone.
fn discard_everything(manager: web.Client, count: Int, began: Moment, now: Moment) {
  before = manager.get("/gain?days=14").text()
  id = manager.get("/platforms").json().at("platforms").item(0).at("id").text()
  step = (now - began) / count + 1s
  posted = List.filled_by(count, number => {
    from = began + step * number - 2h
    body = json.object().put("from", min(from, now)).put("to", min(from + step + 2h, now))
    manager.post("/platforms/{id}/discard", :json(body.finish())).json().at("id").text()
  })

  listed = timed_get(manager, "/platforms").at("platforms").item(0).at("discards").items().count()
  if listed != count { panic("only {listed} discards are listed") }
  if timed_get(manager, "/gain?days=14").at("herd").at("head").int() != 0 {
    panic("a weight that was thrown out is in the gain")
  }

  for discard in posted {
    _ = manager.request("/discards/{discard}", web.Request { method: "DELETE" })
  }

  if manager.get("/gain?days=14").text() != before { panic("the readings didn't come back") }
}

fn make_the_largest_move(manager: web.Client) {
  add_paddock(manager, "south")
  everyone = json.object().put("tags", List.filled_by(max_tags, tag)).put("to", "south")
  post_move(manager, everyone.finish())
  back = post_move(manager, `{"from":"south","to":"north"}`)
  if back.at("head").int() != max_tags { panic("some animals were left behind") }
  _ = manager.request("/moves/{back.at("id").text()}", web.Request { method: "DELETE" })
}

// The largest herd is mustered weekly for a year, and one of them turns out to have been sold
// first.
fn muster_for_a_year(manager: web.Client, now: Moment) {
  for name in ["east", "west"] { add_paddock(manager, name) }

  mob = List.filled_by(largest_herd, animal => tag(max_tags + animal))  // These tags are new.
  began = now - 24h * 7 * 53
  move_tags(manager, mob, "east", began)
  for week in 1..=52 {
    (from, to) = if week % 2 == 1 { ("east", "west") } else { ("west", "east") }
    body = json.object().put("from", from).put("to", to).put("at", began + 24h * 7 * week)
    if post_move(manager, body.finish()).at("head").int() != largest_herd {
      panic("the mob has split")
    }
  }

  sale = json.object().put("tags", mob[..1]).put("left", "sold").put("at", began + 1h)
  post_move(manager, sale.finish())
  unknown = timed_get(manager, "/overdue").at("unknown").items()
  if unknown.map(each => each.at("paddock").text()).count(name => name == "east")
      != largest_herd - 1 {
    panic("the late sale didn't take one from the mob")
  }

  _ = timed_get(manager, "/animals?paddock=west")
  _ = timed_get(manager, "/sale-dates?sale_kg=700&paddock=west")
}
