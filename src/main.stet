// A service that turns the readings of walkover weighing platforms into growth curves. NOTES.md
// lists the rules that must always hold, and README.md says what checks each one.

import cores
import settings
import system
import server/config
import server/http
import server/saved_state
import server/saved_state_disk
import ./access
import ./animals
import ./calendar { Calendar }
import ./curves
import ./discards
import ./gain_report
import ./grazing_report
import ./moves
import ./overdue_report
import ./paddocks
import ./platforms
import ./reports
import ./sale_report
import ./state { database }

fn add_routes(edit router: http.Router<Text>) {
  paddocks.add_routes(edit router)
  platforms.add_routes(edit router)
  discards.add_routes(edit router)
  reports.add_routes(edit router)
  moves.add_routes(edit router)
  animals.add_routes(edit router)
  curves.add_routes(edit router)
  gain_report.add_routes(edit router)
  grazing_report.add_routes(edit router)
  sale_report.add_routes(edit router)
  overdue_report.add_routes(edit router)
  router.health("/healthz", () => true)
}

pub fn main() {
  system.private_file_modes()  // so that this machine's other users can't read what it saves
  host = settings.host("HOST") else "127.0.0.1"
  port = settings.port("PORT") else 8080
  people = access.People.from_settings()
  calendar = Calendar.from_settings()
  overdue_limit = overdue_report.Limit.from_settings()
  http_config = http.Config { max_body: 65_536 }

  // Check the settings first, since opening the data may upgrade it, and that can't be undone.
  http_config.validate(host)
  with saved_state.Store = saved_state_disk.open(database),
      settings.Given = settings.give(calendar),
      settings.Given = settings.give(overdue_limit) {
    moves.upgrade_mob_moves()
    cores.each(config.core_count(port), _ => {
      http.serve(
        host,
        port,
        http_config,
        request => access.sign_in(people, request),
        http.coded_errors,
        add_routes,
        store: database.upkeep(),
      )
    })
  }
}
