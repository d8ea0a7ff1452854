// The routes that show the accepted plan and its history.
import error
import json { Json }
import server/http { Request, SignedIn }
import server/verbs { Verbs }
import ./activity { Second }
import ./state { database, Revision }
import ./views { ActivityView, EditSummary, EditView }

pub fn add_routes(edit router: http.Router<Text>) {
  router.read("GET /plan", show_plan)
  router.read("GET /edits", list_edits)
  router.read("GET /edits/:revision", show_edit)
}

data PlanView is Json { revision: Revision, frozen_until: Second, activities: List<ActivityView> }

fn show_plan(_: SignedIn<Text>, request: Request) -> PlanView {
  database.read(request, state => {
    var activities = state.activities.all().map(row => views.activity_view(row.key(), row.value()))
    activities.sort_by_int(activity => activity.start)
    PlanView { revision: state.revision(), frozen_until: state.frozen_until, activities }
  })
}

type PageSize = Int where 1 <= it <= 1000
data Wanted is http.Query { after: Revision = 0, limit: PageSize = 100 }

// `revision` is the latest one, so a client can tell whether there are more pages.
data EditsView is Json { revision: Revision, edits: List<EditSummary> }

fn list_edits(_: SignedIn<Text>, request: Request, wanted: Wanted) -> EditsView {
  database.read(request, state => {
    rows = state.edits.all().after(wanted.after).limit(wanted.limit)
    edits = rows.map(row => views.edit_summary(row.key(), row.value()))
    EditsView { revision: state.revision(), edits }
  })
}

fn show_edit(_: SignedIn<Text>, request: Request, revision: Revision) -> EditView {
  database.read(request, state => {
    views.edit_view(state, revision, error.found(state.edits.get(revision)))
  })
}
