// The largest herd is moved round ten paddocks daily for five years, and then once more.
import time
import web
import ./calls { add_numbered_paddocks, Crossing, move_mob, send_crossings, timed_get }
import ./cattle { five_years, largest_herd, tag }
import ./server { with_server }

pub fn play(now: Moment) { with_server("daily", manager => move_daily(manager, now)) }

fn move_daily(manager: web.Client, now: Moment) {
  began = now - 24h * (five_years + 1)
  platforms = add_numbered_paddocks(manager, 10, began)
  herd = List.filled_by(largest_herd, animal => Crossing { tag: tag(animal), at: began, kg: 300.0 })

  // All but one are reported last, since that makes the moves quicker to post.
  send_crossings(platforms[0], herd[..1])
  for day in 1..=five_years {
    move_mob(manager, (day - 1) % 10, day % 10, began + 24h * day)
  }

  send_crossings(platforms[0], herd[1..])
  moved = move_mob(manager, five_years % 10, (five_years + 1) % 10, now)
  if moved != largest_herd { panic("the mob has split") }

  year = timed_get(manager, "/grazings?from={time.date(now - 24h * 364)}")
  if year.at("paddocks").items().any(paddock => paddock.at("head").int() != largest_herd) {
    panic("a paddock wasn't grazed by the whole herd")
  }
}
