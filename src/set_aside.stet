// The routes with which people set an unrelated failure aside, and bring it back.
import error
import json { Json }
import server/http { Request, Response, SignedIn }
import server/verbs { Verbs }
import ./facts { Anomaly, Service, UnixMs }
import ./queries { Named }
import ./state { database }

pub fn add_routes(edit router: http.Router<Text>) {
  router.write("POST /incidents/:id/set_aside", add)
  router.write("DELETE /incidents/:id/set_aside", remove)
}

// The time is the one that the person saw, so that they can't set aside evidence that came since.
pub data Seen is Json { service: Service, at_ms: UnixMs }

pub fn add(caller: SignedIn<Text>, request: Request, id: Str, seen: Seen) -> Response {
  database.write(request, caller, (state, tx) => {
    if not state.reports.has((id, seen.service)) {
      fail error.not_found("That service has no report in this incident.")
    }

    person = tx.members.get(tx.user_id) else panic("this route only accepts people")
    if not state.set_aside(id, Anomaly { service: seen.service, at_ms: seen.at_ms }, person.name) {
      fail error.conflict("That service's first anomaly is now at another time. Look at it again.")
    }

    http.empty(204)
  })
}

pub fn remove(caller: SignedIn<Text>, request: Request, id: Str, named: Named) -> Response {
  database.write(request, caller, (state, _) => {
    if not state.bring_back(id, named.service) {
      fail error.not_found("That service's failure isn't set aside.")
    }

    http.empty(204)
  })
}
