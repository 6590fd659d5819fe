// The routes by which a manager throws out a faulty scale's readings. The crossings themselves stay
// as they are, so they're still sightings, and a discard can be undone.
import error
import json { Json }
import server/http { Created, Reply, Request, Response }
import server/verbs { Verbs }
import ./access { Manager }
import ./calendar
import ./state { database, Discard, DiscardKey, State }

pub fn add_routes(edit router: http.Router<Text>) {
  router.write("POST /platforms/:id/discard", add)
  router.write("DELETE /discards/:id", undo)
}

data NewDiscard is Json { from: Moment, to: Moment }
pub data DiscardView is Json { id: Text, from: Moment, to: Moment }

// In order of `from`, and then as posted.
pub fn views(state: State, platform_id: Str) -> List<DiscardView> {
  state.discards.all()
    .under(platform_id)
    .to_list()
    .map((((_, from, id), discard)) => { DiscardView { id, from, to: discard.to } })
}

fn add(manager: Manager, request: Request, id: Str, new: NewDiscard) -> Response {
  database.write(request, manager.caller, (state, tx) => {
    if not state.platforms.has(id) { fail error.not_found() }
    error.check(new.from <= new.to, "`from` is after `to`")
    calendar.check_past("from", new.from, tx.now)
    calendar.check_past("to", new.to, tx.now)
    added = DiscardView { id: tx.new_id(), from: new.from, to: new.to }
    save(edit state, id, added)
    Created(added).respond()
  })
}

fn save(edit state: State, platform_id: Str, added: DiscardView) {
  // It adds one row, and touches nothing else.
  claim identical(state, State { ..old state, discards: state.discards })
  claim state.discards.differs_only_at(old state.discards, (platform_id, added.from, added.id))
  claim (old state.discards).row((platform_id, added.from, added.id)) is none
  claim state.discards.row((platform_id, added.from, added.id)) == Discard { to: added.to }

  state.discards.insert((platform_id, added.from, added.id), Discard { to: added.to })
}

fn undo(manager: Manager, request: Request, id: Str) -> Response {
  database.write(request, manager.caller, (state, _) => {
    remove(edit state, id)
    http.empty(204)
  })
}

fn remove(edit state: State, id: Str) {
  // It removes just that discard's row, and touches nothing else.
  claim identical(state, State { ..old state, discards: state.discards })
  claim every key: DiscardKey {
    (_, _, its_id) = key
    state.discards.row(key)
      == if succeeds and its_id == id { none } else { (old state.discards).row(key) }
  }

  (key, _) = error.found(state.discards.find(it => it.id, id))
  state.discards.remove(key)
}
