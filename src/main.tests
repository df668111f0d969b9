// The first two tests find each route by themselves, including any that's added later.
import server/access_test { Customer }
import server/request_search
import server/scenarios
import ./scenes {
  edge_json, logged_in, new_agent, new_incident, new_person, post_anomaly, post_edges, with_server,
}

with scenarios

fn set_up_people(name: Str) -> Customer {
  (root, probe) = (logged_in("root"), new_agent("{name}-probe"))
  (engineer, responder) = (new_person("{name}-eve", "engineer"), new_person(name, "responder"))
  incident = new_incident(responder)
  (db, api) = ("{name}-db", "{name}-api")
  _ = post_edges(engineer, [edge_json(db, api, 1, 2), edge_json(api, db, 1, 2)])
  _ = engineer.delete("/edges?from={api}&to={db}")
  for (service, at_ms) in [(db, 10), (api, 11), ("{name}-web", 12)] {
    _ = post_anomaly(probe, incident, service, at_ms)
  }

  _ = engineer.delete("{incident}/anomalies?service={name}-web")
  duplicate = new_incident(probe)
  _ = post_anomaly(probe, duplicate, db, 9)
  _ = scenes.post_merge(engineer, incident, duplicate)
  _ = scenes.post_tolerance(responder, incident, 1)
  _ = responder.post("/pages{incident}/tolerance", "tolerance_ms=2", :form)
  _ = scenes.post_set_aside(responder, incident, api, 11)
  _ = responder.delete("{incident}/set_aside?service={api}")
  _ = responder.post("/pages{incident}/set_aside?service={api}&at_ms=11", "", :form)
  _ = responder.post("/pages{incident}/bring_back?service={api}", "", :form)
  for prefix in ["", "/pages"] {
    _ = responder.get("{prefix}{incident}/explanation?service={db}")
    _ = responder.get("{prefix}{incident}/path?from={db}&to={api}")
  }

  _ = logged_in(name).post("/logout", "")
  Customer {
    people: [root, engineer, responder, probe],
    refused: [
      (engineer, "/people/*"),
      (responder, "/people/*"),
      (responder, "/agents/*"),
      (responder, "POST DELETE /edges"),
      (responder, "DELETE /incidents/:id"),
      (responder, "DELETE /incidents/:id/anomalies"),
      (responder, "/incidents/:id/merge"),
      (probe, "/people/*"),
      (probe, "/agents/*"),
      (probe, "/edges"),
      (probe, "/pages/incidents/*"),
      (probe, "GET DELETE /incidents/:id/*"),
      (probe, "/incidents/:id/merge"),
      (probe, "/incidents/:id/tolerance"),
      (probe, "/incidents/:id/set_aside"),
    ],
  }
}

// Everyone shares the data, so this is about roles and strangers.
test "each route refuses those who may not use it" {
  set_time_limit(5m)
  access_test.run(with_server, set_up_people, [:shared("/*")])
}

test "no sequence of requests breaks a rule" (seed: request_search.Seed) {
  request_search.run(with_server, seed, set_up_people)
}

test "the health check needs no login" {
  with_server(() => { expect scenarios.anonymous().get("/healthz").status() == 200 })
}
