// The routes that show the accepted plan.
import json { Json }
import server/http { Request, SignedIn }
import server/verbs { Verbs }
import ./state { database }
import ./views { ActivityView }

pub fn add_routes(edit router: http.Router<Text>) { router.read("GET /plan", show_plan) }

data PlanView is Json { activities: List<ActivityView> }

fn show_plan(_: SignedIn<Text>, request: Request) -> PlanView {
  database.read(request, state => {
    var activities = state.activities.all().map(row => views.activity_view(row.key(), row.value()))
    activities.sort_by_int(activity => activity.start)
    PlanView { activities }
  })
}
