// A reader is dead for twelve of the largest reports. Another then shows that it read a tag after
// every fifth crossing of the first five, so a steer that stayed away then is overdue after all.
import json
import web
import ./calls {
  add_paddock_and_platform, Crossing, max_crossings, move_tags, Report, send, tags_on,
}
import ./server { with_server }

pub fn play(now: Moment) {
  with_server("reader", manager => lose_a_reader(manager, now))
}

fn lose_a_reader(manager: web.Client, now: Moment) {
  crossings = 12 * max_crossings
  began = now - 1m * crossings
  platform = add_paddock_and_platform(manager, "north", began)
  move_tags(manager, ["STEER"], "north", began)
  untagged =
    List.filled_by(crossings, index => { Crossing { tag: "", at: began + 1m * index, kg: 300.0 } })

  for part in untagged.chunks(max_crossings) {
    report = Report { from: began, to: now, crossings: part }
    _ = platform.post("/reports", :json(json.encode(report)))
  }

  if tags_on(manager, "unknown") != ["STEER"] { panic("the dead reader counted as watching") }
  tagged = List.filled_by(max_crossings, index => {
    Crossing { tag: "COW", at: began + 5m * index + 30s, kg: 300.0 }
  })

  var late = Report { from: began, to: began, crossings: tagged }
  send(platform, edit late, now)
  if tags_on(manager, "overdue") != ["STEER"] { panic("the late tags didn't count") }
}
