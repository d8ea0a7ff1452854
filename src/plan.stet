// The plan, and what an edit makes of it.
part draft, plan_proofs

import ./activity { Activity, Name, Second, Team, Work }
import ./links { Links }
import ./meaning
import ./operation { Add, Delay, Lateness, Link, Move, Named, Operation, Reason, Refusal, Revise }

// Every edit replays the whole plan, so this keeps edits quick.
pub const max_activities = 20_000

// An activity is frozen, as a whole, if it starts before `frozen_until`.
pub data Plan { activities: Map<Name, Activity> = Map(), frozen_until: Second = 0 }

// `moved` has each activity that an operation moved, delayed or carried, even if a later one put it
// back.
pub data Edited { plan: Plan, moved: Set<Name> }

// Returns the plan as it is after the operations, in order. It has yet to be replayed, and only
// that result has to be sound, so one operation may break what a later one mends.
pub fn Plan.edited(self, team: Team, operations: [Operation]) -> Edited {
  claim if succeeds {
    meaning.are_steps(@activities, @frozen_until, team, operations, result.plan.activities)
  }

  claim if fails refusal {
    meaning.is_fair(refusal, @activities, @frozen_until, team, operations)
  }

  claim if succeeds { result.plan.frozen_until == @frozen_until }
  claim if succeeds {
    same_before(@frozen_until, @activities, result.plan.activities)
  }

  claim if succeeds { keeps_others(team, @activities, result.plan.activities) }
  claim if succeeds {
    carries_the_rest(team, operations, @activities, result.plan.activities)
  }

  claim if succeeds {
    every _, activity in result.plan.activities {
      if activity.prepares is some(name) {
        result.plan.activities.get(name) is some(target)
          and activity.start + activity.work.duration <= target.start
      }
    }
  }

  var draft = Draft {
    activities: @activities,
    frozen_until: @frozen_until,
    links: Links.of(@activities),
  }

  for done, operation in operations {
    invariant meaning.are_steps(
      @activities,
      @frozen_until,
      team,
      operations[..done],
      draft.activities,
    )
    invariant same_before(@frozen_until, @activities, draft.activities)
    invariant keeps_others(team, @activities, draft.activities)
    invariant carries_the_rest(team, operations[..done], @activities, draft.activities)

    spec earlier = draft.activities
    draft.apply(team, operation)
    proof carries_on(team, operations, done, @activities, earlier, draft.activities)
  }

  draft.check_links()

  plan = Plan { activities: take draft.activities, frozen_until: @frozen_until }
  Edited { plan, moved: take draft.moved }
}
