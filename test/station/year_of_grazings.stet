// A herd is rotated and weighed for a year, and GET /grazings is asked for all of it under load.
import json
import random
import tasks
import time
import web
import ./calls {
  add_numbered_paddocks, Crossing, max_crossings, move_mob, move_tags, numbered, send_crossings,
  timed_get,
}
import ./cattle { largest_herd, tag, weigh }
import ./server { with_server }

const weeks_grazed = 52

pub fn play(head: Int, now: Moment) {
  with_server("grazings", manager => compare_grazings(manager, head, now))
}

// Asks for the year on a quiet server, and then twice at once while reports pour in.
fn compare_grazings(manager: web.Client, head: Int, now: Moment) {
  ended = now.round_down(24h) - 24h
  platform = rotate_and_weigh(manager, head, ended - 24h * 7 * weeks_grazed)
  (from, to) = (time.date(ended - 24h * 366), time.date(ended - 24h))
  path: Url = "/grazings?from={from}&to={to}"
  discard_nights(manager, 7 * weeks_grazed * head / largest_herd, ended)
  quiet = timed_get(manager, path)
  busy = tasks.cancel_when(
    () => tasks.map_index(2, _ => timed_get(manager, path)),
    () => keep_reporting(platform, now),
  )

  for reply in busy + [quiet] {
    paddocks = reply.at("paddocks").items().list()
    if paddocks.size != 20 { panic("some paddocks are missing") }
    for paddock in paddocks {
      if paddock.at("grazings").items().count() != weeks_grazed / 2
          or paddock.at("head_weighed").int() != head / 10
          or paddock.at("head_days").float() != F64(head / 10 * 7 * weeks_grazed / 2) {
        panic("a paddock's grazings don't add up")
      }

      (rate, margin) = (paddock.at("kg_per_day").float(), paddock.at("margin").float())
      if (rate - 0.8).abs() > 2.0 * margin or margin > 0.2 {
        panic("the gain is {rate} give or take {margin}, and not 0.8")
      }
    }
  }
}

// Each of ten mobs has two paddocks, and changes between them weekly.
fn grazed_paddock(mob: Int, week: Int) -> Int { 2 * mob + week % 2 }

// Each animal crosses daily for a year. Returns one of the platforms.
fn rotate_and_weigh(manager: web.Client, head: Int, began: Moment) -> web.Client {
  platforms = add_numbered_paddocks(manager, 20, began)
  var rng = random.new(1)
  for week in 0..weeks_grazed {
    for mob in 0..10 {
      animals = List.filled_by(head / 10, number => 10 * number + mob)
      (paddock, at) = (grazed_paddock(mob, week), began + 24h * 7 * week)
      if week == 0 {
        move_tags(manager, animals.map(tag), numbered(paddock), at)
      } else {
        move_mob(manager, grazed_paddock(mob, week - 1), paddock, at)
      }

      var crossings = List<Crossing>()
      for day in 7 * week..7 * week + 7 {
        for animal in animals {
          kg = weigh(animal, F64(day), edit rng)
          crossings.push(Crossing { tag: tag(animal), at: began + 24h * day + 6h, kg })
        }
      }

      send_crossings(platforms[paddock], crossings)
    }
  }

  platforms[0]
}

// Each platform has a discard for each of the last `nights`. Nothing crossed then, so no figure may
// change, but each reading has to be looked up among them.
fn discard_nights(manager: web.Client, nights: Int, ended: Moment) {
  for platform in manager.get("/platforms").json().at("platforms").items() {
    for night in 0..nights {
      to = ended - 24h * night
      body = json.object().put("from", to - 4h).put("to", to)
      _ = manager.post("/platforms/{platform.at("id").text()}/discard", :json(body.finish()))
    }
  }
}

// Sends the largest reports until it's canceled. The server puts them before a long read, so
// without the pause they'd leave a single core no time for one.
fn keep_reporting(platform: web.Client, now: Moment) {
  var sent = 0, slowest = 0s
  while tasks.sleep(100ms) is :woke {
    began = Clock.monotonic()
    crossings = List.filled_by(max_crossings, index => {
      Crossing { tag: "COW", at: now - 1h + 1us * (sent * max_crossings + index), kg: 300.0 }
    })

    send_crossings(platform, crossings) catch _ {
      if tasks.is_canceled() { break }
      panic("a report was refused")
    }

    sent += 1
    slowest = max(slowest, Clock.monotonic() - began)
  }

  Console.print("{sent} reports were taken meanwhile, and the slowest took {slowest}")
  if sent == 0 { panic("no report was taken") }
}
