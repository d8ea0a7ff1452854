// The route that edits the plan.
import json { Json }
import server/http { Created, Reply, Request, Response, SignedIn }
import server/verbs { Verbs }
import ./access
import ./blame
import ./merging
import ./plan { Operation }
import ./refusals
import ./replay
import ./state { database, Edit, Note, Revision }
import ./views

pub fn add_routes(edit router: http.Router<Text>) {
  // An edit to a full plan may carry every activity, many times over.
  router.with(http.Options { cpu: 20s }, group => group.write("POST /edits", submit))
}

type Operations = List<Operation> where 1 <= it.size <= 100, "must have 1 to 100 operations"

// `base` is the revision that the author was looking at.
data Proposal is Json { base: Revision, note: Note = "", operations: Operations }

// The replay and the save are in one change, so no other edit can come between them.
fn submit(caller: SignedIn<Text>, request: Request, proposal: Proposal) -> Response {
  database.write(request, caller, (state, tx) => {
    team = access.team_of(tx.user_id)
    state.check_revision(proposal.base)
    if merging.conflicts(state, proposal.base, proposal.operations) is some(unseen) {
      return refusals.of_conflict(state, unseen)
    }

    current = state.plan()
    edited = current.edited(team, proposal.operations) catch refusal {
      return refusals.of_operation(refusal)
    }

    changes = plan.changes(current, edited)
    if replay.first_failure(edited.activities.values()) is some(failure) {
      return refusals.of_failure(
        state,
        edited,
        failure,
        blame.find(state, proposal.base, changes, failure),
      )
    }

    accepted = Edit { team, accepted_at: tx.now, note: proposal.note }
    state.save(accepted, changes)
    Created(views.edit_view(state, state.revision(), accepted)).respond()
  })
}
