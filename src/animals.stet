// The routes that show single animals.
import error
import format
import json { Json }
import server/http { Request }
import server/verbs { Verbs }
import ./access { Worker }
import ./books { Books }
import ./mobs { Turn }
import ./paddocks { HerdPage }
import ./sightings { Sighting }
import ./state { Animal, database }
import ./stays { current_stay, Departure }
import ./tags { read_tag }

pub fn add_routes(edit router: http.Router<Text>) {
  router.read("GET /animals", list)
  router.read("GET /animals/:tag", show)
}

// An animal that has left the station has no paddock.
data Summary { tag: Text, paddock: Text?, last_seen: Sighting? }
Summary is Json { writes_null = true }

fn summary(books: Books, tag: Str, animal: Animal) -> Summary {
  Summary { tag, paddock: current_stay(books.stays(tag))?.paddock, last_seen: animal.seen?.last }
}

data Animals { animals: List<Summary>, next: Text? }
Animals is Json { writes_null = true }

fn list(_: Worker, request: Request, wanted: HerdPage) -> Animals {
  database.read(request, state => {
    if wanted.paddock is some(name) { paddocks.check_exists(state, "paddock", name) }
    books = Books(state)
    page = state.animals.all().page(wanted.cursor, wanted.limit, (tag, animal) => {
      item = summary(books, tag, animal)
      if wanted.includes(item.paddock) { some(item) } else { none }
    })

    Animals { animals: page.items, next: page.next }
  })
}

data MoveView is Json { id: Text, at: Moment, to: Text? = none, left: Departure? = none, by: Text }
data Details is Json { summary: format.Flat<Summary>, moves: List<MoveView> }

fn show(_: Worker, request: Request, tag: Str) -> Details {
  known_tag = error.found(read_tag(tag))
  database.read(request, state => {
    animal = error.found(state.animals.get(known_tag))
    books = Books(state)
    moves = books.moves(known_tag).map(move => {
      Turn { at, id } = move.turn
      match move.to {
        :paddock(name) => MoveView { id, at, to: name, by: move.by }
        :left(departure) => MoveView { id, at, left: departure, by: move.by }
      }
    })

    Details { summary: format.Flat(summary(books, known_tag, animal)), moves }
  })
}
