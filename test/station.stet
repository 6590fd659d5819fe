// Runs a simulated station through the built server, in the largest reports and moves that it
// takes, kills it, and checks the manager's answers against what the cattle really did. HEAD and
// DAYS make the station larger. PROGRAM is the built server, and URL is its address.
import exec
import json { Json }
import random
import settings
import tasks
import time
import web

const manager_token: Literal = "the-managers-long-token"
const max_crossings = 5_000
const max_tags = 10_000

data Crossing { tag: Text, at: Moment, kg: F64 }
data Report is Json { from: Moment, to: Moment, crossings: List<Crossing> }

fn start(folder: Setting) -> exec.Child {
  program = settings.program("PROGRAM") else panic("PROGRAM isn't set")
  options = exec.Start {
    output: :pipe,
    settings: [
      exec.EnvVar { name: "MANAGER_TOKENS", value: "meg:{manager_token}" },
      exec.EnvVar { name: "DATA", value: folder },
    ],
    overrides: exec.any_environment(),
  }

  :started(server) = exec.start(program, options) else panic("the server didn't start")
  if Exec.stream(server, :output)?.next() is none { panic("the server didn't start") }
  server
}

fn client(token: Str) -> web.Client {
  url = settings.url("URL") else panic("URL isn't set")
  web.Client { site: web.site(url), auth: web.bearer_from_secret(token, url), timeout: 120s }
}

fn timed_get(api: web.Client, path: Url) -> json.Doc {
  began = Clock.monotonic()
  reply = api.get(path).json()
  Console.print("GET {Str(path)} took {Clock.monotonic() - began}")
  reply
}

fn tag(animal: Int) -> Text { "982 {animal.zero_pad(12)}" }

// Every animal gains 0.8 kg a day, give or take a drink, and a quarter of its weights are spoiled.
fn weigh(animal: Int, days: F64, edit rng: random.Rng) -> F64 {
  factor = match rng.below(8) {
    0 => 1.3 + 0.9 * rng.float()
    1 => 0.3 + 0.55 * rng.float()
    else => 0.97 + 0.06 * rng.float()
  }

  (200.0 + F64(animal % 200) + 0.8 * days) * factor
}

// Each animal crosses twice a day, except that the first stops three days before the end.
fn graze(platform: web.Client, head: Int, began: Moment, now: Moment) {
  var rng = random.new(1), report = Report { from: began, to: began, crossings: [] }
  for round in 0..(now - began) / 12h {
    for animal in 0..head {
      at = began + 12h * round + 12h * animal / head
      if animal == 0 and at > now - 72h { continue }
      report.crossings.push(Crossing {
        tag: tag(animal),
        at,
        kg: weigh(animal, F64(round) / 2.0, edit rng),
      })

      if report.crossings.size == max_crossings { send(platform, edit report, at) }
    }
  }

  send(platform, edit report, now)
}

fn send(platform: web.Client, edit report: Report, to: Moment) {
  report.to = to
  saved = platform.post("/reports", :json(json.encode(report))).json().at("saved").int()
  if saved != report.crossings.size { panic("some crossings weren't saved") }
  report = Report { from: to, to, crossings: [] }
}

fn check_answers(manager: web.Client, head: Int) {
  for days in [14, 90] {
    gain = timed_get(manager, "/gain?days={days}")
    if days > 14 { continue }
    rate = gain.at("paddocks").item(0).at("kg_per_day").float()
    if not (0.77 <= rate <= 0.83) { panic("the gain is {rate}, and not 0.8") }
    if gain.at("herd").at("head").int() != head { panic("some animals aren't in the gain") }
  }

  sales = timed_get(manager, "/sale-dates?sale_kg=700&limit=1000")
  on_track = sales.at("animals")
    .items()
    .map(each => each.at("status").text())
    .count(status => status == "on_track")
  if on_track * 100 < min(head, 1_000) * 99 { panic("only {on_track} animals are on track") }

  if tags_on(manager, "overdue") != ["982000000000000"] { panic("the wrong animals are overdue") }
  _ = timed_get(manager, "/animals/982000000000001/curve?from=2001-01-01")
}

// Many discards overlap to throw out all of the platform's readings, and are then undone.
fn discard_everything(manager: web.Client, count: Int, began: Moment, now: Moment) {
  before = manager.get("/gain?days=14").text()
  id = manager.get("/platforms").json().at("platforms").item(0).at("id").text()
  step = (now - began) / count + 1s
  posted = List.filled_by(count, number => {
    from = began + step * number - 2h
    body = json.object().put("from", min(from, now)).put("to", min(from + step + 2h, now))
    manager.post("/platforms/{id}/discard", :json(body.finish())).json().at("id").text()
  })

  listed = timed_get(manager, "/platforms").at("platforms").item(0).at("discards").items().count()
  if listed != count { panic("only {listed} discards are listed") }
  if timed_get(manager, "/gain?days=14").at("herd").at("head").int() != 0 {
    panic("a weight that was thrown out is in the gain")
  }

  for discard in posted {
    _ = manager.request("/discards/{discard}", web.Request { method: "DELETE" })
  }

  if manager.get("/gain?days=14").text() != before { panic("the readings didn't come back") }
}

fn post_move(manager: web.Client, body: Str) -> json.Doc {
  manager.post("/moves", :json(body)).json()
}

// The largest herd is mustered weekly for a year, and one of them turns out to have been sold
// first.
fn muster_for_a_year(manager: web.Client, now: Moment) {
  for name in ["east", "west"] {
    _ = manager.post("/paddocks", :json(json.object().put("name", name).finish()))
  }

  mob = List.filled_by(max_tags, animal => tag(max_tags + animal))
  began = now - 24h * 7 * 53
  _ = post_move(manager, json.object().put("tags", mob).put("to", "east").put("at", began).finish())
  for week in 1..=52 {
    (from, to) = if week % 2 == 1 { ("east", "west") } else { ("west", "east") }
    body = json.object().put("from", from).put("to", to).put("at", began + 24h * 7 * week)
    if post_move(manager, body.finish()).at("head").int() != max_tags { panic("the mob has split") }
  }

  sale = json.object().put("tags", mob[..1]).put("left", "sold").put("at", began + 1h)
  _ = post_move(manager, sale.finish())
  unknown = timed_get(manager, "/overdue").at("unknown").items()
  if unknown.map(each => each.at("paddock").text()).count(name => name == "east") != max_tags - 1 {
    panic("the late sale didn't take one from the mob")
  }

  _ = timed_get(manager, "/animals?paddock=west")
  _ = timed_get(manager, "/sale-dates?sale_kg=700&paddock=west")
}

const mobs = 50

// Each mob goes on to the next paddock every week, and follows another round the station.
fn paddock_number(mob: Int, week: Int) -> Int { (2 * mob + week) % (2 * mobs) }

// The mob's animals from the number `first` on.
fn mob_drinks(platforms: [web.Client], mob: Int, week: Int, at: Moment, first: Int) {
  var report = Report { from: at, to: at, crossings: [] }
  for animal in first + mob..max_tags by mobs {
    report.crossings.push(Crossing { tag: tag(animal), at, kg: 300.0 })
  }

  send(platforms[paddock_number(mob, week)], edit report, at)
}

// The largest herd is rotated in fifty mobs for a year, and a tenth of them lose their tags in the
// second week. Each mob had drunk in its new paddock before the time that was posted for its move,
// so there are ever more paddocks where those may be.
fn rotate_for_a_year(manager: web.Client, now: Moment) {
  (began, lost) = (now - 24h * 7 * 53, max_tags / 10)
  platforms = List.filled_by(2 * mobs, number => {
    platform = add_paddock(manager, "p{number}", began)
    var report = Report { from: began, to: began, crossings: [] }
    send(platform, edit report, now)
    platform
  })

  // The herd's reports come last, since moves are quicker to post with one animal in each mob.
  for mob in 0..mobs {
    mob_drinks(platforms, mob, 0, began, max_tags - mobs)
    for week in 1..=52 {
      body = json.object()
        .put("from", "p{paddock_number(mob, week - 1)}")
        .put("to", "p{paddock_number(mob, week)}")
        .put("at", began + 24h * 7 * week + 1m * mob)
      _ = post_move(manager, body.finish())
    }
  }

  for mob in 0..mobs {
    mob_drinks(platforms, mob, 0, began + 1h, 0)
    mob_drinks(platforms, mob, 1, began + 24h * 7 - 2h, 0)
    mob_drinks(platforms, mob, 52, now, lost)
  }

  if tags_on(manager, "overdue") != List.filled_by(lost, animal => tag(animal).replace(" ", "")) {
    panic("the wrong animals are overdue")
  }
}

const weeks_grazed = 52

// Each of ten mobs has two paddocks, and changes between them weekly.
fn grazed_paddock(mob: Int, week: Int) -> Int { 2 * mob + week % 2 }

// Each animal crosses daily for a year. Returns one of the platforms.
fn rotate_and_weigh(manager: web.Client, head: Int, began: Moment) -> web.Client {
  platforms = List.filled_by(20, number => add_paddock(manager, "p{number}", began))
  var rng = random.new(1)
  for week in 0..weeks_grazed {
    for mob in 0..10 {
      animals = List.filled_by(head / 10, number => 10 * number + mob)
      (paddock, at) = (grazed_paddock(mob, week), began + 24h * 7 * week)
      if week == 0 {
        body = json.object().put("tags", animals.map(tag)).put("to", "p{paddock}").put("at", at)
        _ = post_move(manager, body.finish())
      } else {
        _ = move_mob(manager, grazed_paddock(mob, week - 1), paddock, at)
      }

      var crossings = List<Crossing>()
      for day in 7 * week..7 * week + 7 {
        for animal in animals {
          kg = weigh(animal, F64(day), edit rng)
          crossings.push(Crossing { tag: tag(animal), at: began + 24h * day + 6h, kg })
        }
      }

      first_seen(platforms[paddock], crossings)
    }
  }

  platforms[0]
}

// Sends the largest reports until it's canceled. The server puts them before a long read, so
// without the pause they'd leave a single core no time for one.
fn keep_reporting(platform: web.Client, now: Moment) {
  var sent = 0, slowest = 0s
  while tasks.sleep(100ms) is :woke {
    began = Clock.monotonic()
    crossings = List.filled_by(max_crossings, index => {
      Crossing { tag: "COW", at: now - 1h + 1us * (sent * max_crossings + index), kg: 300.0 }
    })

    first_seen(platform, crossings) catch _ {
      if tasks.is_canceled() { break }
      panic("a report was refused")
    }

    sent += 1
    slowest = max(slowest, Clock.monotonic() - began)
  }

  Console.print("{sent} reports were taken meanwhile, and the slowest took {slowest}")
  if sent == 0 { panic("no report was taken") }
}

// Each platform has a discard for each of the last `nights`. Nothing crossed then, so no figure may
// change, but each reading has to be looked up among them.
fn discard_nights(manager: web.Client, nights: Int, ended: Moment) {
  for platform in manager.get("/platforms").json().at("platforms").items() {
    for night in 0..nights {
      to = ended - 24h * night
      body = json.object().put("from", to - 4h).put("to", to)
      _ = manager.post("/platforms/{platform.at("id").text()}/discard", :json(body.finish()))
    }
  }
}

// Asks for that year on a quiet server, and then twice at once while reports pour in.
fn compare_grazings(manager: web.Client, head: Int, now: Moment) {
  ended = now.round_down(24h) - 24h
  platform = rotate_and_weigh(manager, head, ended - 24h * 7 * weeks_grazed)
  (from, to) = (time.date(ended - 24h * 366), time.date(ended - 24h))
  path: Url = "/grazings?from={from}&to={to}"
  discard_nights(manager, 7 * weeks_grazed * head / max_tags, ended)
  quiet = timed_get(manager, path)
  busy = tasks.cancel_when(
    () => tasks.map_index(2, _ => timed_get(manager, path)),
    () => keep_reporting(platform, now),
  )

  for reply in busy + [quiet] {
    paddocks = reply.at("paddocks").items().list()
    if paddocks.size != 20 { panic("some paddocks are missing") }
    for paddock in paddocks {
      if paddock.at("grazings").items().count() != weeks_grazed / 2
          or paddock.at("head_weighed").int() != head / 10
          or paddock.at("head_days").float() != F64(head / 10 * 7 * weeks_grazed / 2) {
        panic("a paddock's grazings don't add up")
      }

      (rate, margin) = (paddock.at("kg_per_day").float(), paddock.at("margin").float())
      if (rate - 0.8).abs() > 2.0 * margin or margin > 0.2 {
        panic("the gain is {rate} give or take {margin}, and not 0.8")
      }
    }
  }
}

// The herd crosses four times a day for 210 days, and gains 0.6 kg a day.
fn cross_often(platform: web.Client, head: Int, began: Moment) {
  for day in 0..210 {
    first_seen(platform, List.filled_by(4 * head, index => {
      (animal, turn) = (index % head, 4 * day + index / head)
      Crossing { tag: tag(animal), at: began + 6h * turn, kg: 300.0 + 0.15 * F64(turn) }
    }))
  }
}

// Three callers keep asking for the longest gain, while crossings from before `began` come in at
// 30,000 a second. The largest herd is given six minutes, so that the store compacts its files.
fn ask_during_backlog(manager: web.Client, platform: web.Client, head: Int, began: Moment) {
  started = Clock.monotonic()
  length = if head == max_tags { 6m } else { 1s }
  _ = tasks.all(
    () => tasks.map_index(3, _ => {
      while Clock.monotonic() - started < length {
        reply = timed_get(manager, "/gain?days=90")
        herd = reply.at("herd")
        if herd.at("head").int() != head or herd.at("kg_per_day").float() != 0.6 {
          panic("the gain isn't 0.6 for the whole herd")
        }
      }
    }),
    () => {
      var sent = 0
      while Clock.monotonic() - started < length {
        first_seen(platform, List.filled_by(max_crossings, index => {
          number = sent + index
          Crossing { tag: tag(number % head), at: began - 1h * (1 + number / head), kg: 300.0 }
        }))

        sent += max_crossings
        _ = tasks.sleep(1s * sent / 30_000 - (Clock.monotonic() - started))
      }
    },
  )
}

const five_years = 1_825

fn move_mob(manager: web.Client, from: Int, to: Int, at: Moment) -> json.Doc {
  body = json.object().put("from", "p{from}").put("to", "p{to}").put("at", at)
  post_move(manager, body.finish())
}

fn first_seen(platform: web.Client, crossings: [Crossing]) {
  for part in crossings.sorted_by(crossing => crossing.at).chunks(max_crossings) {
    var report = Report { from: part[0].at, to: part[0].at, crossings: part }
    send(platform, edit report, part[part.size - 1].at)
  }
}

// The largest herd is moved round ten paddocks daily for five years, and then once more.
fn move_daily(manager: web.Client, now: Moment) {
  began = now - 24h * (five_years + 1)
  platforms = List.filled_by(10, number => add_paddock(manager, "p{number}", began))
  herd = List.filled_by(max_tags, animal => Crossing { tag: tag(animal), at: began, kg: 300.0 })

  // All but one are reported last, since that makes the moves quicker to post.
  first_seen(platforms[0], herd[..1])
  for day in 1..=five_years {
    _ = move_mob(manager, (day - 1) % 10, day % 10, began + 24h * day)
  }

  first_seen(platforms[0], herd[1..])
  moved = move_mob(manager, five_years % 10, (five_years + 1) % 10, now)
  if moved.at("head").int() != max_tags { panic("the mob has split") }

  year = timed_get(manager, "/grazings?from={time.date(now - 24h * 364)}")
  if year.at("paddocks").items().any(paddock => paddock.at("head").int() != max_tags) {
    panic("a paddock wasn't grazed by the whole herd")
  }
}

// Three mobs follow each other round ten paddocks for five years. Each of the largest herd joins a
// drawn mob on a drawn day, so few have the same history, and every tenth is then drafted to
// another. A move has to take just the right number, at any time in those years.
fn move_drawn_mobs(manager: web.Client, now: Moment) {
  began = now - 24h * (five_years + 1)
  platforms = List.filled_by(10, number => add_paddock(manager, "p{number}", began))
  for mob in 0..3 {
    first_seen(platforms[3 * mob], [Crossing { tag: "LEAD-{mob}", at: began, kg: 300.0 }])
    for day in 1..=five_years {
      _ = move_mob(manager, rotated(mob, day - 1), rotated(mob, day), began + 24h * day)
    }
  }

  var rng = random.new(1), crossings = platforms.map(_ => List<Crossing>())
  var joined = List<(Int, Int, Int)>()  // a mob, and the days from and until which it had an animal
  for animal in 0..max_tags {
    var mob = rng.below(3), day = rng.below(five_years)
    crossings[rotated(mob, day)].push(Crossing {
      tag: tag(animal),
      at: began + 24h * day + 1h,
      kg: 300.0,
    })

    if animal % 10 == 0 {
      drafted = day + rng.below(five_years - day)
      joined.push((mob, day, drafted))
      mob = rng.below(3)
      day = drafted
      draft = json.object().put("tags", [tag(animal)]).put("to", "p{rotated(mob, day)}")
      _ = post_move(manager, draft.put("at", began + 24h * day + 2h).finish())
    }

    joined.push((mob, day, five_years + 1))
  }

  for number, platform in platforms { first_seen(platform, crossings[number]) }
  for day in List.filled_by(10, _ => rng.below(five_years)) + [five_years] {
    for mob in 0..3 {
      head = 1 + joined.count(((its_mob, from, until)) => its_mob == mob and from <= day < until)
      moved = move_mob(manager, rotated(mob, day), rotated(mob, day), began + 24h * day + 3h)
      if moved.at("head").int() != head { panic("a move didn't take {head} head") }
    }
  }
}

fn rotated(mob: Int, day: Int) -> Int { (3 * mob + day) % 10 }

// A reader is dead for twelve of the largest reports. Another then shows that it read a tag after
// every fifth crossing of the first five, so a steer that stayed away then is overdue after all.
fn lose_a_reader(manager: web.Client, now: Moment) {
  crossings = 12 * max_crossings
  began = now - 1m * crossings
  platform = add_paddock(manager, "north", began)
  steer = json.object().put("tags", ["STEER"]).put("to", "north").put("at", began)
  _ = post_move(manager, steer.finish())
  untagged =
    List.filled_by(crossings, index => { Crossing { tag: "", at: began + 1m * index, kg: 300.0 } })

  for part in untagged.chunks(max_crossings) {
    report = Report { from: began, to: now, crossings: part }
    _ = platform.post("/reports", :json(json.encode(report)))
  }

  if tags_on(manager, "unknown") != ["STEER"] { panic("the dead reader counted as watching") }
  tagged = List.filled_by(max_crossings, index => {
    Crossing { tag: "COW", at: began + 5m * index + 30s, kg: 300.0 }
  })

  var late = Report { from: began, to: began, crossings: tagged }
  send(platform, edit late, now)
  if tags_on(manager, "overdue") != ["STEER"] { panic("the late tags didn't count") }
}

fn tags_on(manager: web.Client, list: Str) -> List<Text> {
  timed_get(manager, "/overdue").at(list).items().map(each => each.at("tag").text())
}

// Adds a paddock with one platform, and returns that platform's client.
fn add_paddock(manager: web.Client, name: Str, since: Moment) -> web.Client {
  _ = manager.post("/paddocks", :json(json.object().put("name", name).finish()))
  platform = json.object().put("name", "trough").put("paddock", name).put("since", since)
  client(manager.post("/platforms", :json(platform.finish())).json().at("key").text())
}

fn stop(take server: exec.Child) {
  if exec.stop(server, :term, 10s) is not :exited(0) { panic("the server didn't stop cleanly") }
}

fn main() {
  (head, days) =
    (settings.int("HEAD", 1_000, max_tags) else 1_000, settings.int("DAYS", 45) else 45)
  now = Clock.now().round_down(1s)
  began = now - 24h * days
  var server = start("grazing")
  manager = client(manager_token)
  graze(add_paddock(manager, "north", began), head, began, now)
  Console.print("{head * days * 2} crossings took {Clock.now() - now}")

  _ = exec.stop(server, :kill, 0s)
  server = start("grazing")
  check_answers(manager, head)
  discard_everything(manager, head / 2, began, now)

  _ = manager.post("/paddocks", :json(`{"name":"south"}`))
  everyone = json.object().put("tags", List.filled_by(max_tags, tag)).put("to", "south")
  _ = post_move(manager, everyone.finish())
  back = post_move(manager, `{"from":"south","to":"north"}`)
  if back.at("head").int() != max_tags { panic("some animals were left behind") }
  _ = manager.request("/moves/{back.at("id").text()}", web.Request { method: "DELETE" })
  muster_for_a_year(manager, now)
  stop(server)

  server = start("rotation")
  rotate_for_a_year(manager, now)
  stop(server)

  server = start("grazings")
  compare_grazings(manager, head, now)
  stop(server)

  server = start("backlog")
  long_ago = now.round_down(24h) - 24h * 210
  platform = add_paddock(manager, "north", long_ago)
  cross_often(platform, head, long_ago)
  stop(server)
  server = start("backlog")
  ask_during_backlog(manager, platform, head, long_ago)
  stop(server)

  server = start("drawn")
  move_drawn_mobs(manager, now)
  stop(server)

  server = start("daily")
  move_daily(manager, now)
  stop(server)

  server = start("reader")
  lose_a_reader(manager, now)
  stop(server)
}
