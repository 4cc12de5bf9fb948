// The stored data, and the rules that it follows. Rows are kept in memory, and each change is
// synced to a log on disk before its response is sent.
import server/saved_state { Tx }
import server/store
import ./rig { Show }

const max_shows = 10_000

// Only what the engineer entered is stored. Levels are worked out for each request, so they can't
// be out of date.
pub type State { pub shows: store.Table<Text, Show> = store.Table() }  // by id
pub State is store.Tables

pub const database = saved_state.Database<State>.new()

pub State is saved_state.Stored {
  // This runs after every change. If a rule is broken, nothing is saved.
  fn rules(_before: State, after: State, edit tx: Tx) {
    State { shows } = after  // A new table won't compile until it's listed here.

    tx.guard_rule(
      "there are at most 10,000 shows",
      shows.size() <= max_shows,
      message: "There are too many shows. Delete one first.",
    )
  }
}
