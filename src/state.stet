// The stored data, and the rules that every change to it follows.
import error
import server/saved_state { Tx }
import server/store
import ./readers { Readers }
import ./sightings { Seen }
import ./stays { Destination }
import ./units { Kg }
import ./uptime { Uptime }

const name_characters = ascii_set_where(c => c is 'a'..='z' | '0'..='9' | '-')

// A paddock's name is its id, so it has only one spelling.
pub type PaddockName = Text
  where 1 <= it.size <= 64 and it.bytes.all(c => name_characters.has(c)),
    "must be 1 to 64 lower-case letters, digits and hyphens"

pub data Paddock { added_at: Moment }

pub type PlatformName = Text where 1 <= it.char_count() <= 100

// A platform at one trough. If it's carted to another paddock, it's retired and added again.
pub data Platform {
  name: PlatformName,
  paddock: PaddockName,
  since: Moment,
  retired_at: Moment? = none,
  key_hash: Text,
}

pub data PlatformIndexes { working_key: store.Index<Text>, paddock: store.Index<Text> }

PlatformIndexes is store.Indexes<Text, Platform> {
  fn add_keys(edit self, _id: Text, platform: Platform) {
    @paddock.add(platform.paddock)
    if platform.retired_at is none { @working_key.add_unique(platform.key_hash) }
  }
}

// The tables' keys. Take one apart where it's read, and pass on a record. The tables and indexes
// below spell these out, since even a new name there counts as a change to the saved data.
pub type CrossingKey = (Text, Moment, Text)  // tag, time, platform's id
pub type DiscardKey = (Text, Moment, Text)   // platform's id, `from`, discard's id
pub type MoveKey = (Text, Moment, Text)      // tag, time, move's id
pub type MobMoveKey = (Moment, Text)         // time, move's id

// What a platform sent, good or bad. It has no weight if the platform gave none that can be stored.
pub data Crossing { kg: Kg? }

pub data CrossingIndexes { platform_and_time: store.Index<(Text, Moment)> }

CrossingIndexes is store.Indexes<(Text, Moment, Text), Crossing> {
  fn add_keys(edit self, key: (Text, Moment, Text), _crossing: Crossing) {
    @platform_and_time.add((key.2, key.1))
  }
}

// It throws out a platform's readings from the time in its key until `to`, both included.
pub data Discard { to: Moment }

pub data DiscardIndexes { id: store.Index<Text> }

DiscardIndexes is store.Indexes<(Text, Moment, Text), Discard> {
  fn add_keys(edit self, key: (Text, Moment, Text), _discard: Discard) { @id.add_unique(key.2) }
}

pub data Animal { seen: Seen? = none }

// One animal's part in a move that always takes it. `names_it` is true if the worker listed the
// animal's tag. It's false for every move that was saved before it was added, since those don't
// say.
pub data PostedMove { to: Destination, by: Text, names_it: Bool = false }

// A move of all that the books have in a paddock when its turn comes. `by` is empty only
// until `moves.upgrade_mob_moves` has run.
pub data MobMove { from: PaddockName, to: Destination, by: Text = "" }

pub data MobMoveIndexes { id: store.Index<Text> }

MobMoveIndexes is store.Indexes<(Moment, Text), MobMove> {
  fn add_keys(edit self, key: (Moment, Text), _move: MobMove) { @id.add(key.1) }
}

pub data MoveIndexes { id: store.Index<Text> }

MoveIndexes is store.Indexes<(Text, Moment, Text), PostedMove> {
  fn add_keys(edit self, key: (Text, Moment, Text), _move: PostedMove) { @id.add(key.2) }
}

pub type State {
  pub paddocks: store.Table<Text, Paddock> = store.Table(),
  pub platforms: store.Table<Text, Platform, store.InMemory, PlatformIndexes> = store.Table(),
  pub uptime: Uptime = Uptime(),
  pub readers: Readers = Readers(),
  pub animals: store.Table<Text, Animal> = store.Table(),  // by tag
  // By tag, time and the move's id. Ids go up, so moves at the same time are in the order posted.
  pub moves: store.Table<(Text, Moment, Text), PostedMove, store.InMemory, MoveIndexes> =
    store.Table(),
  // By time and the move's id.
  pub mob_moves: store.Table<(Moment, Text), MobMove, store.InMemory, MobMoveIndexes> =
    store.Table(),
  // By tag, time and platform. A large herd adds millions a year.
  pub crossings: store.Table<(Text, Moment, Text), Crossing, store.OnDisk, CrossingIndexes> =
    store.Table(),
  // By platform, the time that it's from and its id.
  pub discards: store.Table<(Text, Moment, Text), Discard, store.InMemory, DiscardIndexes> =
    store.Table(),
}

pub State is store.Tables

pub const database = saved_state.Database<State>.new()

pub State is saved_state.Stored {
  // A platform may be retired while its request is under way.
  fn check_caller(self, user: saved_state.AppUser, _now: Moment) {
    hash = user.key_hash else return
    if @platforms.find(it => it.working_key, hash) is none { fail error.new(401, code: "retired") }
  }

  fn rules(before: State, after: State, edit tx: Tx) {
    // A new table won't compile until it's listed here.
    State {
      paddocks,
      platforms,
      uptime: _,
      readers: _,
      animals,
      moves,
      mob_moves,
      crossings,
      discards,
    } = after

    tx.guard_rule("a paddock is never removed", paddocks.all_old_rows(before.paddocks, _ => false))

    stays_put = platforms.all_changes(before.platforms, (_, old_platform, new_platform) => {
      platform = new_platform else return false
      paddocks.has(platform.paddock)
        and (old_platform?.paddock else platform.paddock) == platform.paddock
    })

    tx.guard_rule("a platform stays in one known paddock", stays_put)

    none_changed = crossings.all_old_rows(before.crossings, _ => false)
    kept_none_changed = tx.keeps_rule("a crossing is never changed", none_changed)
    proved require kept_none_changed

    all_sighted = crossings.all_changes(before.crossings, ((tag, at, _), _, _) => {
      is_seen_since(animals.get(tag), at)
    })

    kept_all_sighted = tx.keeps_rule("every crossing counts as a sighting", all_sighted)
    proved require kept_all_sighted

    none_forgotten = animals.all_changes(before.animals, (_, old_animal, new_animal) => {
      was = old_animal?.seen else return true
      is_seen_since(new_animal, was.last.at)
    })

    kept_none_forgotten = tx.keeps_rule("a sighting is never forgotten", none_forgotten)
    proved require kept_none_forgotten

    all_known = moves.all_changes(before.moves, ((tag, _, _), _, new_move) => {
      move = new_move else return true
      if move.to is :paddock(name) and not paddocks.has(name) { return false }
      animals.has(tag)
    })

    tx.guard_rule("a move takes a known animal to a known place", all_known)

    between_known = mob_moves.all_changes(before.mob_moves, (_, _, new_move) => {
      move = new_move else return true
      if move.to is :paddock(name) and not paddocks.has(name) { return false }
      paddocks.has(move.from)
    })

    tx.guard_rule("a mob is moved from a known paddock to a known place", between_known)

    well_formed = discards.all_changes(before.discards, ((platform, from, _), _, new_discard) => {
      discard = new_discard else return true
      platforms.has(platform) and from <= discard.to
    })

    tx.guard_rule("a discard is of a known platform, and doesn't end before it begins", well_formed)
  }
}

pub fn is_seen_since(animal: Animal?, at: Moment) -> Bool {
  animal?.seen is some(seen) and at <= seen.last.at
}
