// The route that edits the plan.
import json { Json }
import server/http { Created, Reply, Request, Response, SignedIn }
import server/verbs { Verbs }
import ./access
import ./activity { Activity, Name }
import ./attempt { Attempt }
import ./blame
import ./change
import ./meaning
import ./merging
import ./operation { Operation, Refusal }
import ./plan { Edited }
import ./refusals
import ./replay
import ./state { database, replays_alike, Edit, Note, Revision, State }
import ./views

pub fn add_routes(edit router: http.Router<Text>) {
  // An edit to a full plan may carry every activity, many times over.
  router.with(http.Options { cpu: 20s }, group => group.write("POST /edits", submit))
}

type Operations = List<Operation> where 1 <= it.size <= 100, "must have 1 to 100 operations"

// `base` is the revision that the author was looking at.
data Proposal is Json { base: Revision, note: Note = "", operations: Operations }

// The replay and the save are in one change, so no other edit can come between them.
fn submit(caller: SignedIn<Text>, request: Request, proposal: Proposal) -> Response {
  database.write(request, caller, (state, tx) => {
    signed = Edit { team: access.team_of(tx.user_id), accepted_at: tx.now, note: proposal.note }
    state.check_revision(proposal.base)
    refusal = try_save(edit state, signed, proposal.base, proposal.operations)
    refusal else Created(views.edit_view(state, state.revision(), signed)).respond()
  })
}

// Saves the edit as the next revision, or else returns its refusal.
fn try_save(edit state: State, signed: Edit, base: Revision, operations: [Operation]) -> Response? {
  spec latest = (old state).plan()
  claim succeeds
  claim if result is not none { identical(state, old state) }

  // It's refused only if it conflicts, or breaks a rule of editing, or fails its replay.
  claim if result is not none and merging.is_clear(old state, base, signed.team, operations) {
    (any refusal: Refusal {
      meaning.is_fair(refusal, latest.activities, latest.frozen_until, signed.team, operations)
    })
      or any edited: Map<Name, Activity> {
        meaning.are_steps(latest.activities, latest.frozen_until, signed.team, operations, edited)
          and not replay.is_sound(edited.values())
      }
  }

  // What's stored is just what was asked for, and it overwrites nothing since `base`.
  claim if result is none {
    merging.is_clear(old state, base, signed.team, operations) and any edited: Map<Name, Activity> {
      state.holds(edited)
        and meaning.are_steps(
          latest.activities, latest.frozen_until, signed.team, operations, edited,
        )
        and plan.carries_the_rest(signed.team, operations, latest.activities, edited)
        and merging.keeps_unseen(old state, base, latest.activities, operations, edited)
    }
  }

  claim if result is none { replay.is_sound(state.in_order()) }

  if merging.conflicts(state, base, signed.team, operations) is some(unseen) {
    return refusals.of_conflict(state, unseen)
  }

  current = state.plan()
  Edited { plan: edited, moved } = current.edited(signed.team, operations) catch refusal {
    return refusals.of_operation(refusal)
  }

  changes = change.between(current, edited)
  if replay.first_failure(edited.activities.values()) is some(failure) {
    attempt = Attempt { base, latest: current, refused: edited, changes, moved }
    return refusals.of_failure(state, blame.find(state, attempt, failure))
  }

  proof merging.overwrites_nothing(state, base, current, signed.team, operations, edited.activities)
  state.save(signed, changes)
  proof replays_alike(state, edited.activities)
  none
}
