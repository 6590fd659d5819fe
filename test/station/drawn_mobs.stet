// Three mobs follow each other round ten paddocks for five years. Each of the largest herd joins a
// drawn mob on a drawn day, so few have the same history, and every tenth is then drafted to
// another. A move has to take just the right number, at any time in those years.
import random
import web
import ./calls { add_numbered_paddocks, Crossing, move_mob, move_tags, numbered, send_crossings }
import ./cattle { five_years, largest_herd, tag }
import ./server { with_server }

pub fn play(now: Moment) {
  with_server("drawn", manager => move_drawn_mobs(manager, now))
}

// The days on which one animal was in a mob.
data Membership { mob: Int, from: Int, until: Int }

fn move_drawn_mobs(manager: web.Client, now: Moment) {
  began = now - 24h * (five_years + 1)
  platforms = add_numbered_paddocks(manager, 10, began)
  for mob in 0..3 {
    send_crossings(platforms[3 * mob], [Crossing { tag: "LEAD-{mob}", at: began, kg: 300.0 }])
    for day in 1..=five_years {
      move_mob(manager, rotated(mob, day - 1), rotated(mob, day), began + 24h * day)
    }
  }

  var rng = random.new(1), crossings = platforms.map(_ => List<Crossing>())
  var joined = List<Membership>()
  for animal in 0..largest_herd {
    var mob = rng.below(3), day = rng.below(five_years)
    crossings[rotated(mob, day)].push(Crossing {
      tag: tag(animal),
      at: began + 24h * day + 1h,
      kg: 300.0,
    })

    if animal % 10 == 0 {
      drafted = day + rng.below(five_years - day)
      joined.push(Membership { mob, from: day, until: drafted })
      mob = rng.below(3)
      day = drafted
      move_tags(manager, [tag(animal)], numbered(rotated(mob, day)), began + 24h * day + 2h)
    }

    joined.push(Membership { mob, from: day, until: five_years + 1 })
  }

  for number, platform in platforms { send_crossings(platform, crossings[number]) }
  for day in List.filled_by(10, _ => rng.below(five_years)) + [five_years] {
    for mob in 0..3 {
      head = 1 + joined.count(one => one.mob == mob and one.from <= day < one.until)
      moved = move_mob(manager, rotated(mob, day), rotated(mob, day), began + 24h * day + 3h)
      if moved != head { panic("a move didn't take {head} head") }
    }
  }
}

fn rotated(mob: Int, day: Int) -> Int { (3 * mob + day) % 10 }
