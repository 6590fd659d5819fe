// The routes that show single animals.
import error
import json { Json }
import server/http { Request }
import server/verbs { Verbs }
import ./access { Worker }
import ./sightings { Sighting }
import ./state { database }
import ./tags { read_tag }

pub fn add_routes(edit router: http.Router<Text>) { router.read("GET /animals/:tag", show) }

data AnimalView { tag: Text, last_seen: Sighting? }
AnimalView is Json { writes_null = true }

fn show(_: Worker, request: Request, tag: Str) -> AnimalView {
  known_tag = error.found(read_tag(tag))
  database.read(request, state => {
    animal = error.found(state.animals.get(known_tag))
    AnimalView { tag: known_tag, last_seen: animal.seen?.last }
  })
}
