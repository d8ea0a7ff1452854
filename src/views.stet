// What clients are sent. These have types of their own, so that the stored ones can change.
import format { Flat }
import json { Json }
import ./activity { Activity, Name, Second, Team, Work }
import ./change { Change }
import ./state { Edit, Revision, State }

pub data ActivityView is Json {
  name: Name,
  team: Team,
  start: Second,
  work: Flat<Work>,
  prepares: Name?,
}

pub fn activity_view(name: Name, activity: Activity) -> ActivityView {
  Activity { team, start, work, prepares } = activity
  ActivityView { name, team, start, work: Flat(work), prepares }
}

pub data ChangeView { name: Name, before: ActivityView?, after: ActivityView? }
pub ChangeView is Json { writes_null = true }

fn change_view(name: Name, change: Change) -> ChangeView {
  ChangeView {
    name,
    before: change.before.map(activity => activity_view(name, activity)),
    after: change.after.map(activity => activity_view(name, activity)),
  }
}

pub data EditSummary is Json { revision: Revision, team: Team, accepted_at: Moment, note: Text }

pub fn edit_summary(revision: Revision, accepted: Edit) -> EditSummary {
  EditSummary {
    revision,
    team: accepted.team,
    accepted_at: accepted.accepted_at,
    note: accepted.note,
  }
}

pub data EditView is Json { summary: Flat<EditSummary>, changes: List<ChangeView> }

pub fn edit_view(saved: State, revision: Revision, accepted: Edit) -> EditView {
  changes = saved.changes.all().under(revision).map(row => change_view(row.key().1, row.value()))
  EditView { summary: Flat(edit_summary(revision, accepted)), changes }
}
