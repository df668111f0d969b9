// The routes that open, list and remove incidents, and change their tolerance.
import error
import json { Json }
import server/http { Created, Request, Response, SignedIn }
import server/verbs { Verbs }
import ./access { Engineer }
import ./facts { Tolerance }
import ./state { database, State, Title }

pub fn add_routes(edit router: http.Router<Text>) {
  router.write("DELETE /incidents/:id", remove)
  router.write("POST /incidents/:id/tolerance", set_tolerance)

  // An agent needs an incident to report to, perhaps before any person has noticed the outage.
  router.with(access.people_and_agents, group => {
    group.read("GET /incidents", list)
    group.write("POST /incidents", open)
  })
}

pub data Summary is Json { id: Text, title: Text, opened_at: Moment }
pub data Wanted is http.Query { cursor: Text = "" }
pub data IncidentPage { incidents: List<Summary>, next: Text? }
pub IncidentPage is Json { writes_null = true }

pub fn newest_first(state: State, cursor: Str) -> IncidentPage {
  page = state.incidents.all().reversed().page(cursor, 100, (id, incident) => {
    Summary { id, title: incident.title, opened_at: incident.opened_at }
  })

  IncidentPage { incidents: page.items, next: page.next }
}

fn list(_: SignedIn<Text>, request: Request, wanted: Wanted) -> IncidentPage {
  database.read(request, state => newest_first(state, wanted.cursor))
}

data NewIncident is Json { title: Title, tolerance_ms: Tolerance = 0 }

fn open(caller: SignedIn<Text>, request: Request, new: NewIncident) -> Response {
  database.write(request, caller, (state, tx) => {
    // Agents' reports may have filled the memory or the disk, and that mustn't stop a person.
    if access.agent_of(tx) is none { tx.allow_when_full() }
    id = tx.new_id()
    state.open_incident(id, new.title, tx.now, new.tolerance_ms)
    Created(Summary { id, title: new.title, opened_at: tx.now }).respond()
  })
}

pub data NewTolerance is Json { tolerance_ms: Tolerance }

pub fn set_tolerance(
  caller: SignedIn<Text>,
  request: Request,
  id: Str,
  new: NewTolerance,
) -> Response {
  database.write(request, caller, (state, _) => {
    if not state.set_tolerance(id, new.tolerance_ms) { fail error.not_found() }
    http.empty(204)
  })
}

fn remove(engineer: Engineer, request: Request, id: Str) -> Response {
  database.write(request, engineer.caller, (state, _) => {
    if not state.remove_incident(id) { fail error.not_found() }
    http.empty(204)
  })
}
