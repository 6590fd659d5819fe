// When the store compacts its files, it ends any read of them after ten seconds. A large herd's
// crossings take longer than that, so they're read a few animals at a time.
import server/http { Request }
import ./state { database, State }

pub const animals_per_read = 50

// Gives each batch to `work` in a read of its own. A read can change nothing outside it, so each
// result is given to `keep` afterwards, in order.
pub fn read_in_batches<A, T: Copy + Owned>(
  request: Request,
  animals: [A],
  work: fn(State, [A]) -> List<T>,
  keep: fn(take T),
) {
  for batch in animals.chunks(animals_per_read) {
    for result in take database.read(request, state => work(state, batch)) { keep(result) }
  }
}
