// The route by which the flight director freezes what has been sent to the spacecraft.
import error
import json { Json }
import server/http { Request, Response, SignedIn }
import server/verbs { Verbs }
import ./access
import ./activity { Second }
import ./history
import ./refusals
import ./state { database, Revision }

pub fn add_routes(edit router: http.Router<Text>) { router.write("POST /freeze", freeze_plan) }

// `base` is the revision that was sent.
data Freeze is Json { base: Revision, until: Second }
data FrozenView is Json { revision: Revision, frozen_until: Second }

fn freeze_plan(caller: SignedIn<Text>, request: Request, sent: Freeze) -> Response {
  database.write(request, caller, (state, tx) => {
    access.check_director(tx.user_id)
    state.check_revision(sent.base)
    if sent.until < state.frozen_until {
      fail error.conflict(
        "the plan is already frozen until {state.frozen_until}",
        code: "cannot_thaw",
      )
    }

    // Otherwise the frozen portion wouldn't be what the spacecraft has.
    unsent = history.obstacles(state, sent.base, (_, change) => change.alters_before(sent.until))
    if unsent is some(edits) { return refusals.of_conflict(state, edits) }

    state.frozen_until = sent.until
    tx.log_after_commit("froze revision {state.revision()} until {sent.until}")
    http.json_of(200, FrozenView { revision: state.revision(), frozen_until: sent.until })
  })
}
