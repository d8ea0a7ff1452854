// The stored data, and the rules that it follows. Rows are kept in memory, and each change is
// synced to a log on disk before its response is sent.
import server/saved_state { Tx }
import server/store
import ./activity { Activity, Name }
import ./plan { Change, Plan }
import ./replay

// Everyone who is signed in may read all of this.
pub type State { pub activities: store.Table<Name, Activity> = store.Table() }
pub State is store.Tables

pub const database = saved_state.Database<State>.new()

pub fn State.plan(self) -> Plan { Plan { activities: @activities.all().to_map() } }

pub fn State.save(edit self, changes: Map<Name, Change>) {
  for name, change in changes {
    match change.after {
      some(activity) => @activities.put(name, activity)
      none => @activities.remove(name)
    }
  }
}

pub State is saved_state.Stored {
  // This runs after every change, whichever route made it. If a rule is broken, nothing is saved.
  fn rules(before: State, after: State, edit tx: Tx) {
    // A new table won't compile until it's listed here.
    State { activities } = after

    is_same_plan = activities.all_changes(before.activities, (_, _, _) => false)
    is_sound = is_same_plan or replay.first_failure(activities.all().values()) is none
    tx.guard_rule("the plan replays with no failure", is_sound)

    only_own = activities.all_changes(before.activities, (_, was, now) => {
      [was, now].all(side => side is none or side?.team.name == tx.user_id)
    })

    tx.guard_rule("a team changes only its own activities", only_own)
  }
}
