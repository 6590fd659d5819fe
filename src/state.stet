// The stored data, and the rules that every change to it follows.
import server/saved_state { Tx }
import server/store

const name_characters = ascii_set_where(c => c is 'a'..='z' | '0'..='9' | '-')

// A paddock's name is its id, so it has only one spelling.
pub type PaddockName = Text
  where 1 <= it.size <= 64 and it.bytes.all(c => name_characters.has(c)),
    "must be 1 to 64 lower-case letters, digits and hyphens"

pub data Paddock { added_at: Moment }

pub type State { pub paddocks: store.Table<Text, Paddock> = store.Table() }
pub State is store.Tables

pub const database = saved_state.Database<State>.new()

pub State is saved_state.Stored {
  fn rules(before: State, after: State, edit tx: Tx) {
    // A new table won't compile until it's listed here.
    State { paddocks } = after

    tx.guard_rule("a paddock is never removed", paddocks.all_old_rows(before.paddocks, _ => false))
  }
}
