// The route with which an engineer merges two incidents that are one outage.
import error
import json { Json }
import server/http { Request, Response }
import server/verbs { Verbs }
import ./access { Engineer }
import ./state { database }

pub fn add_routes(edit router: http.Router<Text>) {
  router.write("POST /incidents/:id/merge", merge)
}

data Duplicate is Json { from: Text }

fn merge(engineer: Engineer, request: Request, id: Str, duplicate: Duplicate) -> Response {
  database.write(request, engineer.caller, (state, _) => match state.merge(id, duplicate.from) {
    :merged => http.empty(204)
    :missing => fail error.not_found()
    :same_incident => fail error.bad_request("An incident can't be merged into itself.")
    :too_many_failures => fail error.conflict(
      "Together they have over 1,000 failed services, which is too many for one incident."
    )
  })
}
