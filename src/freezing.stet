// The route by which the flight director freezes what's to be sent to the spacecraft.
import error
import json { Json }
import server/http { Request, Response, SignedIn }
import server/verbs { Verbs }
import ./access
import ./activity { Activity, Name, Second, Work }
import ./change { Change }
import ./history { Matches }
import ./refusals
import ./state { database, Revision, State }

pub fn add_routes(edit router: http.Router<Text>) {
  // A freeze reads the history since its base, where each edit may have carried the whole plan.
  router.with(http.Options { cpu: 20s }, group => group.write("POST /freeze", freeze_plan))
}

// `base` is the revision to be sent.
data Freeze is Json { base: Revision, until: Second }
data FrozenView is Json { revision: Revision, frozen_until: Second }

fn freeze_plan(caller: SignedIn<Text>, request: Request, sent: Freeze) -> Response {
  database.write(request, caller, (state, tx) => {
    access.check_director(tx.user_id)
    state.check_revision(sent.base)
    if sent.until < state.frozen_until {
      fail error.conflict(
        "the plan is already frozen until {state.frozen_until}",
        code: "cannot_thaw",
      )
    }

    if try_freeze(edit state, sent) is some(unsent) { return refusals.of_conflict(state, unsent) }

    tx.log_after_commit("froze revision {state.revision()} until {sent.until}")
    http.json_of(200, FrozenView { revision: state.revision(), frozen_until: sent.until })
  })
}

// The activity's time and work, if the spacecraft would be sent it.
spec fn part_sent(activity: Activity?, until: Second) -> (Second, Work)? {
  if activity is some(it) and it.start < until { (it.start, it.work) } else { none }
}

// Returns the edits that keep the frozen portion from being what the spacecraft gets, if any do.
fn try_freeze(edit state: State, sent: Freeze) -> Matches? {
  claim succeeds

  // It goes through exactly when the portion is the same now as it was at `base`.
  claim (result is none) == every key: (Revision, Name) {
    if history.is_first_since(old state, sent.base, key) and state.changes.row(key) is some(first) {
      part_sent(first.before, sent.until) == part_sent(state.activities.row(key.1), sent.until)
    }
  }

  claim identical(state, State { ..old state, frozen_until: state.frozen_until })
  claim state.frozen_until == if result is none { sent.until } else { old state.frozen_until }

  unsent = history.first_changes(state, sent.base).filter((name, revision) => {
    first = state.changes.get((revision, name)) else panic("it was found in the history")
    Change { before: first.before, after: state.activities.get(name) }.alters_before(sent.until)
  })

  if unsent.is_empty() {
    state.frozen_until = sent.until
    return none
  }

  history.search_changes(state, sent.base, (name, change) => {
    unsent.has(name) and change.alters_before(sent.until)
  })
}
