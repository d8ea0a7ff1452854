// The routes that show the accepted plan and its history.
import error
import json { Json }
import server/http { Request, SignedIn }
import server/verbs { Verbs }
import ./activity { Activity, Name, Second }
import ./levels { Reading }
import ./modes
import ./satellite { Equipment, Mode, Resource }
import ./state { database, Revision }
import ./views { ActivityView, EditSummary, EditView }

pub fn add_routes(edit router: http.Router<Text>) {
  router.read("GET /plan", show_plan)
  router.read("GET /status", show_status)
  router.read("GET /edits", list_edits)
  router.read("GET /edits/:revision", show_edit)
}

data PlanView is Json { revision: Revision, frozen_until: Second, activities: List<ActivityView> }

fn show_plan(_: SignedIn<Text>, request: Request) -> PlanView {
  database.read(request, state => {
    var activities = state.activities.all().map(row => views.activity_view(row.key(), row.value()))
    activities.sort_by_int(activity => activity.start)
    PlanView { revision: state.revision(), frozen_until: state.frozen_until, activities }
  })
}

data When is http.Query { at: Second }
data Gauge is Json { level: Int, lowest: Int, highest: Int, unused: Int }

data StatusView is Json {
  revision: Revision,
  at: Second,
  modes: Map<Text, Mode>,
  battery: Gauge,
  storage: Gauge,
  running: List<Name>,
}

// The satellite as the accepted plan has it at one second.
fn show_status(_: SignedIn<Text>, request: Request, when: When) -> StatusView {
  database.read(request, state => {
    at = when.at
    named = state.plan().activities
    activities = named.values()
    StatusView {
      revision: state.revision(),
      at,
      modes: Map.of(Equipment.all, each => (Text(each.name), modes.mode_at(activities, each, at))),
      battery: gauge(activities, :battery, at),
      storage: gauge(activities, :storage, at),
      running: named.filter((_, activity) => activity.start <= at < activity.end()).keys(),
    }
  })
}

fn gauge(activities: [Activity], resource: Resource, at: Second) -> Gauge {
  Reading { level, unused, .. } = levels.reading_at(activities, resource, at)
  Gauge { level, lowest: resource.lowest, highest: resource.highest, unused }
}

type PageSize = Int where 1 <= it <= 1000
data Wanted is http.Query { after: Revision = 0, limit: PageSize = 100 }

// `revision` is the latest one, so a client can tell whether there are more pages.
data EditsView is Json { revision: Revision, edits: List<EditSummary> }

fn list_edits(_: SignedIn<Text>, request: Request, wanted: Wanted) -> EditsView {
  database.read(request, state => {
    rows = state.edits.all().after(wanted.after).limit(wanted.limit)
    edits = rows.map(row => views.edit_summary(row.key(), row.value()))
    EditsView { revision: state.revision(), edits }
  })
}

fn show_edit(_: SignedIn<Text>, request: Request, revision: Revision) -> EditView {
  database.read(request, state => {
    views.edit_view(state, revision, error.found(state.edits.get(revision)))
  })
}
