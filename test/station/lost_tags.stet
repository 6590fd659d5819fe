// The largest herd is rotated in fifty mobs for a year, and a tenth of them lose their tags in the
// second week. Each mob had drunk in its new paddock before the time that was posted for its move,
// so there are ever more paddocks where those may be.
import web
import ./calls { add_numbered_paddocks, Crossing, move_mob, Report, send, tags_on }
import ./cattle { largest_herd, tag }
import ./server { with_server }

const mobs = 50

pub fn play(now: Moment) {
  with_server("lost-tags", manager => rotate_for_a_year(manager, now))
}

fn rotate_for_a_year(manager: web.Client, now: Moment) {
  (began, lost) = (now - 24h * 7 * 53, largest_herd / 10)
  platforms = add_numbered_paddocks(manager, 2 * mobs, began)
  for platform in platforms {
    var report = Report { from: began, to: began, crossings: [] }
    send(platform, edit report, now)
  }

  // The herd's reports come last, since moves are quicker to post with one animal in each mob.
  for mob in 0..mobs {
    mob_drinks(platforms, mob, 0, began, largest_herd - mobs)
    for week in 1..=52 {
      at = began + 24h * 7 * week + 1m * mob
      move_mob(manager, paddock_number(mob, week - 1), paddock_number(mob, week), at)
    }
  }

  for mob in 0..mobs {
    mob_drinks(platforms, mob, 0, began + 1h, 0)
    mob_drinks(platforms, mob, 1, began + 24h * 7 - 2h, 0)
    mob_drinks(platforms, mob, 52, now, lost)
  }

  if tags_on(manager, "overdue") != List.filled_by(lost, animal => tag(animal).replace(" ", "")) {
    panic("the wrong animals are overdue")
  }
}

// Each mob goes on to the next paddock every week, and follows another round the station.
fn paddock_number(mob: Int, week: Int) -> Int { (2 * mob + week) % (2 * mobs) }

// The mob's animals from the number `first` on.
fn mob_drinks(platforms: [web.Client], mob: Int, week: Int, at: Moment, first: Int) {
  var report = Report { from: at, to: at, crossings: [] }
  for animal in first + mob..largest_herd by mobs {
    report.crossings.push(Crossing { tag: tag(animal), at, kg: 300.0 })
  }

  send(platforms[paddock_number(mob, week)], edit report, at)
}
