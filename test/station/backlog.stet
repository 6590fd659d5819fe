// The longest gain is asked for again and again, just after a restart, while a backlog comes in.
import tasks
import web
import ./calls { add_paddock_and_platform, Crossing, max_crossings, send_crossings, timed_get }
import ./cattle { largest_herd, tag }
import ./server { with_server }

const days = 210

pub fn play(head: Int, now: Moment) {
  began = now.round_down(24h) - 24h * days
  platform = with_server("backlog", manager => {
    north = add_paddock_and_platform(manager, "north", began)
    cross_often(north, head, began)
    north
  })

  with_server("backlog", manager => ask_during_backlog(manager, platform, head, began))
}

// The herd crosses four times a day, and gains 0.6 kg a day.
fn cross_often(platform: web.Client, head: Int, began: Moment) {
  for day in 0..days {
    send_crossings(platform, List.filled_by(4 * head, index => {
      (animal, turn) = (index % head, 4 * day + index / head)
      Crossing { tag: tag(animal), at: began + 6h * turn, kg: 300.0 + 0.15 * F64(turn) }
    }))
  }
}

// Three callers keep asking for the longest gain, while crossings from before `began` come in at
// 30,000 a second. The largest herd is given six minutes, so that the store compacts its files.
fn ask_during_backlog(manager: web.Client, platform: web.Client, head: Int, began: Moment) {
  started = Clock.monotonic()
  length = if head == largest_herd { 6m } else { 1s }
  _ = tasks.all(
    () => tasks.map_index(3, _ => {
      while Clock.monotonic() - started < length {
        reply = timed_get(manager, "/gain?days=90")
        herd = reply.at("herd")
        if herd.at("head").int() != head or herd.at("kg_per_day").float() != 0.6 {
          panic("the gain isn't 0.6 for the whole herd")
        }
      }
    }),
    () => {
      var sent = 0
      while Clock.monotonic() - started < length {
        send_crossings(platform, List.filled_by(max_crossings, index => {
          number = sent + index
          Crossing { tag: tag(number % head), at: began - 1h * (1 + number / head), kg: 300.0 }
        }))

        sent += max_crossings
        _ = tasks.sleep(1s * sent / 30_000 - (Clock.monotonic() - started))
      }
    },
  )
}
