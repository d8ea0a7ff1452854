// The stored data, and the rules that it follows. Rows are kept in memory, and each change is
// synced to a log on disk before its response is sent.
import server/saved_state { Tx }
import server/store
import ./activity { Activity, Name }

// Everyone who is signed in may read all of this.
pub type State { pub activities: store.Table<Name, Activity> = store.Table() }
pub State is store.Tables

pub const database = saved_state.Database<State>.new()

pub State is saved_state.Stored {
  // This runs after every change, whichever route made it. If a rule is broken, nothing is saved.
  fn rules(_before: State, after: State, edit _tx: Tx) {
    // A new table won't compile until it's listed here.
    State { activities: _ } = after
  }
}
