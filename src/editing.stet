// The route that edits the plan.
import json { Json }
import server/http { Created, Reply, Request, Response, SignedIn }
import server/verbs { Verbs }
import ./access
import ./plan { Operation }
import ./refusals
import ./replay
import ./state { database, Edit, Note }
import ./views

pub fn add_routes(edit router: http.Router<Text>) { router.write("POST /edits", submit) }

type Operations = List<Operation> where 1 <= it.size <= 100, "must have 1 to 100 operations"
data Proposal is Json { note: Note = "", operations: Operations }

// The replay and the save are in one change, so no other edit can come between them.
fn submit(caller: SignedIn<Text>, request: Request, proposal: Proposal) -> Response {
  database.write(request, caller, (state, tx) => {
    team = access.team_of(tx.user_id)
    current = state.plan()
    edited = current.edited(team, proposal.operations) catch refusal {
      return refusals.of_operation(refusal)
    }

    if replay.first_failure(edited.activities.values()) is some(failure) {
      return refusals.of_failure(failure)
    }

    accepted = Edit { team, accepted_at: tx.now, note: proposal.note }
    state.save(accepted, plan.changes(current, edited))
    Created(views.edit_view(state, state.revision(), accepted)).respond()
  })
}
