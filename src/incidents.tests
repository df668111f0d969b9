import tasks
import server/scenarios { Reply, TestClient, anonymous, kill, start }
import ./scenes {
  Outage, chain, edge_json, list_of, logged_in, named, new_agent, new_incident, new_outage,
  new_person, post_anomaly, post_edges, post_incident, post_tolerance, start_ms, with_server,
}

with scenarios

test "people and agents open incidents, and see the newest first" {
  with_server(() => {
    (ann, probe) = (new_person("ann", "responder"), new_agent("probe"))
    expect ann.post("/incidents", `{"title":"Checkout is down"}`).status() == 201
    expect probe.post("/incidents", `{"title":"Search is slow"}`).status() == 201
    expect ann.post("/incidents", `{"title":""}`).status() == 400

    expect ann.get("/incidents").text_at("incidents.0.title") == "Search is slow"
    expect probe.get("/incidents").text_at("incidents.1.title") == "Checkout is down"
    expect anonymous().get("/incidents").status() == 401
  })
}

test "an engineer can remove an incident" {
  with_server(() => {
    (ann, root) = (new_person("ann", "responder"), logged_in("root"))
    incident = new_incident(ann)
    expect ann.delete(incident).status() == 403
    expect root.delete(incident).status() == 204
    expect root.delete(incident).status() == 404
    expect ann.get("/incidents").int_at("incidents.size") == 0
  })
}

fn expect_kept_for_people(agent: TestClient) {
  refused = post_incident(agent)
  expect refused.status() == 409 and refused.text_at("message").contains("kept for people")
}

test "the last 1,000 places are kept for people" {
  set_time_limit(10m)
  with_server(() => {
    (ann, eve) = (new_person("ann", "responder"), new_person("eve", "engineer"))
    (probe, other) = (new_agent("probe"), new_agent("other"))
    oldest = [new_incident(ann), new_incident(probe)]
    for _ in 2..9_000 { expect post_incident(probe).status() == 201 }
    for agent in [probe, other] { expect_kept_for_people(agent) }

    incident = new_incident(ann)
    expect post_anomaly(probe, incident, "db", 1).status() == 200
    expect probe.get("/incidents").status() == 200

    for it in oldest { expect eve.delete(it).status() == 204 }
    replies = tasks.map([probe, other, probe], agent => post_incident(agent))
    expect replies.map(it => it.status()).sorted() == [201, 409, 409]

    for _ in 0..1_000 { expect post_incident(ann).status() == 201 }
    expect post_incident(ann).status() == 409
    expect_kept_for_people(probe)
  })
}

test "a tolerance names an origin whose delays just miss, and each answer states it" {
  with_server(() => {
    Outage { root, rae, incident, .. } = new_outage(chain(), [("db", 0), ("api", 70), ("web", 430)])
    expect list_of(rae, incident).tolerance_ms == 0 and named(rae, incident) == ["web"]

    expect post_tolerance(rae, incident, 29).status() == 204
    expect named(rae, incident) == ["web"]
    why = rae.get("{incident}/explanation?service=db")
    expect why.int_at("tolerance_ms") == 29
    expect why.json_at("failures.0")
      == `{"service":"api","delay_ms":70,"outcome":"too_soon","least_ms":100}`
    expect why.json_at("failures.1")
      == `{"service":"web","delay_ms":430,"outcome":"too_late","greatest_ms":400}`

    live = root.stream("{incident}/events")
    expect live.read_for(1s).size == 1
    expect post_tolerance(rae, incident, 30).status() == 204
    expect live.next(1s).header("event") == "changed"
    expect post_tolerance(rae, incident, 30).status() == 204
    expect live.read_for(3s).is_empty()

    kill()
    start([])
    expect list_of(rae, incident).tolerance_ms == 30 and named(rae, incident) == ["db", "web"]
    trail = rae.get("{incident}/path?from=db&to=web")
    expect trail.int_at("tolerance_ms") == 30
    expect trail.json_at("failure")
      == `{"service":"web","delay_ms":430,"outcome":"explained","least_ms":200,"greatest_ms":400}`

    expect post_tolerance(rae, incident, 0).status() == 204
    expect named(rae, incident) == ["web"]
  })
}

test "an agent may give a tolerance when it opens an incident" {
  with_server(() => {
    Outage { rae, probe, .. } = new_outage(chain(), [])
    opened = probe.post("/incidents", `{"title":"Outage","tolerance_ms":30}`)
    incident = "/incidents/{opened.text_at("id")}"
    _ = post_anomaly(probe, incident, "db", start_ms)
    _ = post_anomaly(probe, incident, "web", start_ms + 431)
    list = list_of(rae, incident)
    expect list.tolerance_ms == 30 and list.ruled_out[0].ruled_out_by?.outcome == :too_late
    _ = post_tolerance(rae, incident, 31)
    expect named(rae, incident) == ["db", "web"]
  })
}

test "a tolerance can close the gap between two paths" {
  with_server(() => {
    Outage { root, rae, incident, .. } = new_outage(chain(), [("a", 0), ("c", 60)])
    edges = [edge_json("a", "c", 10, 20), edge_json("a", "b", 50, 50), edge_json("b", "c", 50, 60)]
    _ = post_edges(root, edges)
    _ = post_tolerance(rae, incident, 39)
    expect list_of(rae, incident).ruled_out[0].ruled_out_by?.outcome == :no_path_fits
    _ = post_tolerance(rae, incident, 40)
    expect named(rae, incident) == ["a", "c"]
  })
}

test "a tolerance says who may be first, and doesn't change which failures are later" {
  with_server(() => {
    Outage { rae, incident, .. } = new_outage(chain(), [("api", 0), ("db", 50), ("web", 300)])
    _ = post_tolerance(rae, incident, 50)
    list = list_of(rae, incident)
    expect list.ruled_out[0].ruled_out_by is some(it)
      and it.service == "db"
      and it.outcome is :no_path
    expect list.origins.map(it => (it.service, it.earlier_failures, it.may_be_first))
      == [("db", 1, true), ("web", 2, false)]
    backward = rae.get("{incident}/path?from=db&to=api")
    expect backward.status() == 409 and backward.text_at("error") == "not_later"

    _ = post_tolerance(rae, incident, 49)
    expect list_of(rae, incident).origins.map(it => (it.service, it.may_be_first))
      == [("db", false), ("web", false)]
  })
}

test "a tolerance is a whole number up to an hour, and only people change one" {
  with_server(() => {
    Outage { rae, probe, incident, .. } = new_outage(chain(), [])
    expect post_tolerance(rae, incident, 3_600_000).status() == 204
    for bad in ["-1", "1.5", `"30"`, "3600001", "null"] {
      expect rae.post("{incident}/tolerance", `{"tolerance_ms":` + bad + "}").status() == 400
      expect rae.post("/incidents", `{"title":"Outage","tolerance_ms":` + bad + "}").status() == 400
    }

    expect rae.post("{incident}/tolerance", `{}`).status() == 400
    expect post_tolerance(probe, incident, 1).status() == 401
    expect post_tolerance(rae, "/incidents/missing", 1).status() == 404
    expect list_of(rae, incident).tolerance_ms == 3_600_000
    expect rae.get("/incidents").int_at("incidents.size") == 1
    expect rae.post("/incidents", `{"title":"Outage","tolerance_ms":3600000}`).status() == 201
  })
}

test "a service's name is limited in bytes, and a title in characters" {
  with_server(() => {
    Outage { rae, probe, incident, .. } = new_outage([], [])
    expect post_anomaly(probe, incident, "é".repeat(100), start_ms).status() == 200
    expect post_anomaly(probe, incident, "é".repeat(101), start_ms).status() == 400
    expect post_incident(rae, "é".repeat(200)).status() == 201
    expect post_incident(rae, "é".repeat(201)).status() == 400
  })
}
