// The requests that several scenes make.
import json { Json }
import web
import ./server { client }

// The most that one report and one move may have.
pub const max_crossings = 5_000
pub const max_tags = 10_000

pub data Crossing { tag: Text, at: Moment, kg: F64 }

pub data Report is Json { from: Moment, to: Moment, crossings: List<Crossing> }

// Sends a report that ends at `to`, and begins the next one there.
pub fn send(platform: web.Client, edit report: Report, to: Moment) {
  report.to = to
  saved = platform.post("/reports", :json(json.encode(report))).json().at("saved").int()
  if saved != report.crossings.size { panic("some crossings weren't saved") }
  report = Report { from: to, to, crossings: [] }
}

// Sends them in order of time, in as few reports as will hold them.
pub fn send_crossings(platform: web.Client, crossings: [Crossing]) {
  for part in crossings.sorted_by(crossing => crossing.at).chunks(max_crossings) {
    var report = Report { from: part[0].at, to: part[0].at, crossings: part }
    send(platform, edit report, part[part.size - 1].at)
  }
}

pub fn timed_get(api: web.Client, path: Url) -> json.Doc {
  began = Clock.monotonic()
  reply = api.get(path).json()
  Console.print("GET {Str(path)} took {Clock.monotonic() - began}")
  reply
}

// The tags on one of the lists of GET /overdue.
pub fn tags_on(manager: web.Client, list: Str) -> List<Text> {
  timed_get(manager, "/overdue").at(list).items().map(each => each.at("tag").text())
}

pub fn add_paddock(manager: web.Client, name: Str) {
  _ = manager.post("/paddocks", :json(json.object().put("name", name).finish()))
}

// Returns the platform's client.
pub fn add_paddock_and_platform(manager: web.Client, name: Str, since: Moment) -> web.Client {
  add_paddock(manager, name)
  platform = json.object().put("name", "trough").put("paddock", name).put("since", since)
  client(manager.post("/platforms", :json(platform.finish())).json().at("key").text())
}

// The name of the paddock with that number.
pub fn numbered(paddock: Int) -> Text { "p{paddock}" }

// Returns their platforms' clients.
pub fn add_numbered_paddocks(manager: web.Client, count: Int, since: Moment) -> List<web.Client> {
  List.filled_by(count, paddock => add_paddock_and_platform(manager, numbered(paddock), since))
}

pub fn post_move(manager: web.Client, body: Str) -> ignorable json.Doc {
  manager.post("/moves", :json(body)).json()
}

pub fn move_tags(manager: web.Client, tags: [Text], to: Str, at: Moment) {
  post_move(manager, json.object().put("tags", tags).put("to", to).put("at", at).finish())
}

// Moves the mob from one numbered paddock to another, and returns how many head that took.
pub fn move_mob(manager: web.Client, from: Int, to: Int, at: Moment) -> ignorable Int {
  body = json.object().put("from", numbered(from)).put("to", numbered(to)).put("at", at)
  post_move(manager, body.finish()).at("head").int()
}
