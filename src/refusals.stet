// The responses to an edit that isn't accepted. Like every other error, each has a code and a
// message.
import format { Flat }
import json { Json }
import server/http { Response }
import ./activity { Name }
import ./blame { Blame, Finding }
import ./history { Matches }
import ./modes { Unmet }
import ./operation { Reason, Refusal }
import ./pushes { Span }
import ./roles { Parties }
import ./satellite { Equipment, Mode, Resource }
import ./state { State }
import ./views { EditSummary }

data RefusalView is Json { error: Text, message: Text, activity: Name }

// A refusal's message, after the activity's name.
table words(reason: Reason) -> Str {
  :name_taken         => "is already in the plan"
  :no_such_activity   => "isn't in the plan"
  :not_yours          => "belongs to another team"
  :frozen             => "is in the frozen portion, or would be"
  :frozen_preparation => "is a preparation, and carrying it along would alter the frozen portion"
  :carried_too_far    => "is a preparation, and would be carried outside the sequence's times"
  :delayed_too_far    => "would be delayed past the last of the sequence's times"
  :late_preparation   => "has to end before the activity that it prepares starts"
  :plan_full          => "doesn't fit, since the plan has as many activities as it can"
}

pub fn of_operation(refusal: Refusal) -> Response {
  Refusal { reason, activity } = refusal
  view = RefusalView { error: reason.code, message: "{activity} {words(reason)}", activity }
  http.json(if reason is :not_yours { 403 } else { 409 }, json.encode(view))
}

data MatchView is Json {
  summary: Flat<EditSummary>,
  amount: Int?,
  activities: List<Name>,
  has_more_activities: Bool,
}

data MatchesView is Json { edits: List<MatchView>, has_more_edits: Bool }

fn matches_view(saved: State, matches: Matches) -> MatchesView {
  edits = matches.edits.map(found => {
    accepted = saved.edits.get(found.revision) else panic("every change belongs to an edit")
    summary = views.edit_summary(found.revision, accepted)
    MatchView {
      summary: Flat(summary),
      amount: found.amount,
      activities: found.activities,
      has_more_activities: found.has_more,
    }
  })

  MatchesView { edits, has_more_edits: matches.has_more }
}

data Conflict is Json { error: Text = "conflict", message: Text, unseen: Flat<MatchesView> }

pub fn of_conflict(saved: State, unseen: Matches) -> Response {
  message = "these edits were accepted after the revision that you saw"
  http.json(409, json.encode(Conflict { message, unseen: Flat(matches_view(saved, unseen)) }))
}

data UnmetView {
  at: Int,
  equipment: Equipment,
  needed: Mode,
  found: Mode,
  since: Int,
  needed_by: List<Name>,
  switched_by: List<Name>,
}

data ClashView { at: Int, equipment: Equipment, switched_by: List<Name> }
data BreachView { at: Int, resource: Resource, level: Int, limit: Int, since: Int }

type FailureView =
  | unmet_requirement(UnmetView)
  | clash(ClashView)
  | too_low(BreachView)
  | too_high(BreachView)

FailureView is Json { tag = :member("kind") }

fn failure_view(finding: Finding) -> FailureView {
  match finding {
    :breach(Span { breach, since }) => {
      (resource, level, limit) = (breach.resource, breach.level, breach.limit())
      view = BreachView { at: breach.second, resource, level, limit, since }
      if level < limit { :too_low(view) } else { :too_high(view) }
    }
    :fault(Parties { fault, needed_by, switched_by }) => {
      (at, equipment) = (modes.second_of(fault.instant), fault.equipment)
      match fault.trouble {
        :unmet(Unmet { needed, found, since }) => :unmet_requirement(UnmetView {
          at,
          equipment,
          needed,
          found,
          since: modes.second_of(since),
          needed_by,
          switched_by,
        })
        :clash => :clash(ClashView { at, equipment, switched_by })
      }
    }
  }
}

fn FailureView.message(self) -> Text {
  match self {
    :unmet_requirement(it) =>
      "at {it.at} s, {it.equipment} has to be {it.needed}, but is {it.found}"
    :clash(it) => "at {it.at} s, {it.equipment} is switched to two modes at once"
    :too_low(it) => "at {it.at} s, {it.resource} is {it.level}, which is under {it.limit}"
    :too_high(it) => "at {it.at} s, {it.resource} is {it.level}, which is over {it.limit}"
  }
}

data FailedReplay is Json {
  error: Text = "replay_failed",
  message: Text,
  failure: FailureView,
  in_this_edit: List<Name>,
  accepted: Flat<MatchesView>,
}

pub fn of_failure(saved: State, behind: Blame) -> Response {
  view = failure_view(behind.finding)
  body = FailedReplay {
    message: view.message(),
    failure: view,
    in_this_edit: behind.proposed,
    accepted: Flat(matches_view(saved, behind.accepted)),
  }

  http.json(409, json.encode(body))
}
