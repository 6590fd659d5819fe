// Helpers for tests that run the real server on a simulated network, disk and clock.
import json { Json }
import time
import server/scenarios { Reply, TestClient, as_user }
import ./main

pub const tokens: [Str] = [
  "MANAGER_TOKENS=meg:[REDACTED]",
  "WORKER_TOKENS=will:[REDACTED]",
]

pub fn with_settings(settings: [Str], scene: fn()) {
  scenarios.run(main.main, settings: tokens + settings, scene)
}

pub fn with_server(scene: fn()) { with_settings([], scene) }

// Any time zone's offset from UTC.
pub type QuarterHours = Int where -48 <= it <= 56

pub fn with_zone(zone: QuarterHours, scene: fn()) {
  with_settings(["UTC_OFFSET_MINUTES={15 * zone}"], scene)
}

// Every scene begins at 09:00 UTC on 2027-03-01. This counts back from then.
pub fn ago(length: Duration) -> Moment { Moment.from_seconds(1_803_891_600) - length }

// An hour of a day in UTC. A scene begins on day 0, so day -1 is yesterday.
pub fn on_day(day: Int, hour: Int = 12) -> Moment { ago(1h * (9 - hour) - 24h * day) }

pub fn date_of(day: Int) -> Text { "{time.date(on_day(day))}" }

pub fn manager() -> TestClient {
  as_user("meg").with_header("authorization", "Bearer [REDACTED]")
}

pub fn worker() -> TestClient {
  as_user("will").with_header("authorization", "Bearer [REDACTED]")
}

pub fn add_paddock(name: Str) {
  expect manager().post("/paddocks", json.object().put("name", name).finish()).status() == 201
}

pub data TestPlatform { id: Text, client: TestClient }

const long_ago = on_day(-400, 9)

// Unless `since` says otherwise, it has been in service since well before the scene began.
pub fn add_platform(paddock: Str, since: Moment? = long_ago) -> TestPlatform {
  body = json.object().put("name", "trough").put("paddock", paddock).put("since", since)
  added = manager().post("/platforms", body.finish())
  id = added.text_at("id")
  TestPlatform {
    id,
    client: as_user(id).with_header("authorization", "Bearer {added.text_at("key")}"),
  }
}

// The platform hasn't reported yet.
pub fn add_paddock_and_platform(name: Str, since: Moment = long_ago) -> TestPlatform {
  add_paddock(name)
  add_platform(name, since)
}

pub data Platforms { north: TestPlatform, south: TestPlatform, east: TestPlatform }

// Adds three paddocks, each with a platform that hasn't reported yet.
pub fn add_three_paddocks(since: Moment) -> Platforms {
  platforms = ["north", "south", "east"].map(name => add_paddock_and_platform(name, since))
  Platforms { north: platforms[0], south: platforms[1], east: platforms[2] }
}

// The scene is given north's platform, which hasn't reported yet.
pub fn with_north(scene: fn(TestPlatform)) {
  with_server(() => scene(add_paddock_and_platform("north")))
}

// The scene is given north's platform and south's, which haven't reported yet.
pub fn with_two_paddocks(scene: fn(TestPlatform, TestPlatform)) {
  with_north(north => scene(north, add_paddock_and_platform("south")))
}

// The scene is given north's platform and south's, which have watched since day -70.
pub fn with_watched_paddocks(scene: fn(TestPlatform, TestPlatform)) {
  with_server(() => {
    platforms = ["north", "south"].map(name => add_paddock_and_platform(name, on_day(-70, 0)))
    for platform in platforms { platform.watch(on_day(-70, 0), ago(0s)) }
    scene(platforms[0], platforms[1])
  })
}

pub data TestCrossing is Json { tag: Text, at: Moment, kg: F64 }

// An animal's crossings at that hour, on the days from `first` to `last`.
pub fn daily(
  tag: Str,
  first: Int,
  last: Int,
  start_kg: F64 = 300.0,
  kg_per_day: F64 = 0.0,
  hour: Int = 12,
) -> List<TestCrossing> {
  List.filled_by(last - first + 1, days => {
    TestCrossing { tag, at: on_day(first + days, hour), kg: start_kg + kg_per_day * F64(days) }
  })
}

pub fn TestPlatform.report(self, from: Moment, to: Moment, crossings: List<TestCrossing>) -> Reply {
  @client.post(
    "/reports",
    json.object().put("from", from).put("to", to).put("crossings", crossings).finish(),
  )
}

// Sends a report that has to be accepted.
pub fn TestPlatform.watch(self, from: Moment, to: Moment, crossings: List<TestCrossing> = []) {
  expect @report(from, to, crossings).status() == 200
}

// Reports the crossings, as a platform would that watched from the first of them to the last.
pub fn TestPlatform.send(self, crossings: List<TestCrossing>) {
  times = crossings.map(crossing => crossing.at).sorted()
  @watch(times[0], times[times.size - 1], crossings)
}

pub fn TestPlatform.retire(self) {
  expect manager().post("/platforms/{@id}/retire", "").status() == 200
}

pub fn TestPlatform.discard(self, from: Moment, to: Moment) -> Reply {
  manager().post("/platforms/{@id}/discard", json.object().put("from", from).put("to", to).finish())
}

pub fn undo_discard(posted: Reply) -> Reply { manager().delete("/discards/{posted.text_at("id")}") }

// This and the next four post a move that has to be accepted.
pub fn move(tags: List<Text>, to: Str, at: Moment) -> ignorable Reply {
  post_move(json.object().put("tags", tags).put("to", to).put("at", at).finish())
}

pub fn move_mob(from: Str, to: Str, at: Moment) -> ignorable Reply {
  post_move(json.object().put("from", from).put("to", to).put("at", at).finish())
}

pub fn post_as(left: Str, tags: List<Text>, at: Moment) -> ignorable Reply {
  post_move(json.object().put("tags", tags).put("left", left).put("at", at).finish())
}

pub fn sell(tags: List<Text>, at: Moment) -> ignorable Reply { post_as("sold", tags, at) }

pub fn sell_mob(from: Str, at: Moment) -> ignorable Reply {
  post_move(json.object().put("from", from).put("left", "sold").put("at", at).finish())
}

fn post_move(body: Str) -> Reply {
  reply = worker().post("/moves", body)
  expect reply.status() == 201
  reply
}

pub fn undo(moved: Reply) {
  expect worker().delete("/moves/{moved.text_at("id")}").status() == 204
}

// One field of each item of a list in a reply.
pub fn column(reply: Reply, list: Str, field: Str) -> List<Text> {
  List.filled_by(reply.int_at("{list}.size"), index => reply.text_at("{list}.{index}.{field}"))
}

pub fn gain_until_yesterday(days: Int = 7) -> Reply {
  manager().get("/gain?days={days}&to={date_of(-1)}")
}

// The tags on one of the lists of GET /overdue.
pub fn listed(list: Str) -> List<Text> { column(worker().get("/overdue"), list, "tag") }

pub fn tags_in(paddock: Str) -> List<Text> {
  column(worker().get("/animals?paddock={paddock}"), "animals", "tag")
}

pub fn moves_of(tag: Str, field: Str = "id") -> List<Text> {
  column(worker().get("/animals/{tag}"), "moves", field)
}

// The verdict on the first reading of each day in the animal's curve.
pub fn verdicts(tag: Str) -> List<Text> {
  column(worker().get("/animals/{tag}/curve"), "days", "readings.0.verdict")
}
