// Runs seven simulated stations through the built server, each on data of its own. They try the
// largest requests and the longest histories. HEAD and DAYS make the herds that are weighed larger.
import settings
import ./station/backlog
import ./station/cattle { largest_herd }
import ./station/daily_moves
import ./station/dead_reader
import ./station/drawn_mobs
import ./station/lost_tags
import ./station/season
import ./station/year_of_grazings

fn main() {
  head = settings.int("HEAD", 1_000, largest_herd) else 1_000
  days = settings.int("DAYS", 45) else 45
  now = Clock.now().round_down(1s)
  season.play(head, days, now)
  lost_tags.play(now)
  year_of_grazings.play(head, now)
  backlog.play(head, now)
  drawn_mobs.play(now)
  daily_moves.play(now)
  dead_reader.play(now)
}
