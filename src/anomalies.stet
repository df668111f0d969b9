// The routes for each service's first anomaly in an incident.
import error
import json { Json }
import server/http { Reply, Request, Response, SignedIn }
import server/saved_state { Database }
import server/verbs { Verbs }
import ./access { Engineer }
import ./facts { Anomaly, Service, UnixMs }
import ./queries { Named }
import ./state { database, Report }

pub fn add_routes(edit router: http.Router<Text>) {
  router.read("GET /incidents/:id/anomalies", list)
  router.write("DELETE /incidents/:id/anomalies", remove)
  router.with(access.agents_only, group => group.write("POST /incidents/:id/anomalies", report))
}

data FirstAnomaly is Json { service: Text, at_ms: Int, agent: Text }
data Anomalies is Json { anomalies: List<FirstAnomaly> }

fn first_anomaly(service: Str, report: Report) -> FirstAnomaly {
  FirstAnomaly { service, at_ms: report.at_ms, agent: report.agent }
}

fn list(_: SignedIn<Text>, request: Request, id: Str) -> Anomalies {
  database.read(request, state => {
    _ = error.found(state.incidents.get(id))
    found = state.reports.all().under(id).to_list()
    anomalies = found.map((((_, service), kept)) => first_anomaly(service, kept))
    Anomalies { anomalies: anomalies.sorted_by(it => it.at_ms) }
  })
}

data NewAnomaly is Json { service: Service, at_ms: UnixMs }

// The response has the first anomaly that's known, which may be earlier than this one.
fn report(caller: SignedIn<Text>, request: Request, id: Str, new: NewAnomaly) -> Response {
  // No agent is told that there's no room, of any kind, unless the mark has been tried.
  claim if fails error.Error { status: 507, .. } or fails error.Error { cause: :full, .. } {
    Database.change called
  }

  database.write(request, caller, (state, tx) => {
    agent = access.agent_of(tx) else panic("this route only accepts keys")
    if not state.has_room_for(id, new.service) { fail incident_full() }
    kept = error.found(state.report(id, Anomaly { service: new.service, at_ms: new.at_ms }, agent))
    http.json_of(200, first_anomaly(new.service, kept))
  }) catch refusal {
    if refusal.status == 507 {
      try_to_mark_refusal(caller, id)
    } else if refusal.cause is :full {
      mark_refusal(caller, id)
    }

    fail refusal
  }
}

// A write that's refused saves nothing, so the mark takes a change of its own. If that fails, the
// agent gets its error, and isn't told that the incident is full.
fn mark_refusal(caller: SignedIn<Text>, id: Str) {
  database.change(caller, (state, tx) => {
    // If it's been merged away since, a 404 sends the agent to the incident that was kept.
    _ = error.found(state.incidents.get(id))
    tx.allow_when_full()
    state.note_refusal(id)
  })
}

// A 507 is true even if the mark can't be saved, so only a 404 takes its place.
fn try_to_mark_refusal(caller: SignedIn<Text>, id: Str) {
  mark_refusal(caller, id) catch failure {
    if failure.status == 404 { fail failure }
  }
}

fn incident_full() -> error.Error {
  error.new_with_cause(409, "An incident can have at most 1,000 failed services.", :full)
}

// This is the only cure for a time that's too early, as from an agent whose clock is wrong.
fn remove(engineer: Engineer, request: Request, id: Str, named: Named) -> Response {
  database.write(request, engineer.caller, (state, _) => {
    if not state.remove_report(id, named.service) { fail error.not_found() }
    http.empty(204)
  })
}
