// What clients are sent. These have types of their own, so that the stored ones can change.
import format { Flat }
import json { Json }
import ./activity { Activity, Name, Second, Team, Work }
import ./plan { Change }

pub data ActivityView is Json { name: Name, team: Team, start: Second, work: Flat<Work> }

pub fn activity_view(name: Name, activity: Activity) -> ActivityView {
  ActivityView { name, team: activity.team, start: activity.start, work: Flat(activity.work) }
}

pub data ChangeView { name: Name, before: ActivityView?, after: ActivityView? }
pub ChangeView is Json { writes_null = true }

pub fn change_view(name: Name, change: Change) -> ChangeView {
  ChangeView {
    name,
    before: change.before.map(activity => activity_view(name, activity)),
    after: change.after.map(activity => activity_view(name, activity)),
  }
}
