// What clients are sent. These have types of their own, so that the stored ones can change.
import format { Flat }
import json { Json }
import ./activity { Activity, Name, Second, Team, Work }

pub data ActivityView is Json { name: Name, team: Team, start: Second, work: Flat<Work> }

pub fn activity_view(name: Name, activity: Activity) -> ActivityView {
  ActivityView { name, team: activity.team, start: activity.start, work: Flat(activity.work) }
}
