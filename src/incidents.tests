import tasks
import server/scenarios { Reply, TestClient, anonymous }
import ./scenes { logged_in, new_agent, new_incident, new_person, post_anomaly, with_server }

with scenarios

test "people and agents open incidents, and see the newest first" {
  with_server(() => {
    (ann, probe) = (new_person("ann", "responder"), new_agent("probe"))
    expect ann.post("/incidents", `{"title":"Checkout is down"}`).status() == 201
    expect probe.post("/incidents", `{"title":"Search is slow"}`).status() == 201
    expect ann.post("/incidents", `{"title":""}`).status() == 400

    expect ann.get("/incidents").text_at("incidents.0.title") == "Search is slow"
    expect probe.get("/incidents").text_at("incidents.1.title") == "Checkout is down"
    expect anonymous().get("/incidents").status() == 401
  })
}

test "an engineer can remove an incident" {
  with_server(() => {
    (ann, root) = (new_person("ann", "responder"), logged_in("root"))
    incident = new_incident(ann)
    expect ann.delete(incident).status() == 403
    expect root.delete(incident).status() == 204
    expect root.delete(incident).status() == 404
    expect ann.get("/incidents").int_at("incidents.size") == 0
  })
}

fn post_incident(client: TestClient) -> Reply { client.post("/incidents", `{"title":"Outage"}`) }

fn expect_kept_for_people(agent: TestClient) {
  refused = post_incident(agent)
  expect refused.status() == 409 and refused.text_at("message").contains("kept for people")
}

test "the last 1,000 places are kept for people" {
  set_time_limit(10m)
  with_server(() => {
    (ann, eve) = (new_person("ann", "responder"), new_person("eve", "engineer"))
    (probe, other) = (new_agent("probe"), new_agent("other"))
    oldest = [new_incident(ann), new_incident(probe)]
    for _ in 2..9_000 { expect post_incident(probe).status() == 201 }
    for agent in [probe, other] { expect_kept_for_people(agent) }

    incident = new_incident(ann)
    expect post_anomaly(probe, incident, "db", 1).status() == 200
    expect probe.get("/incidents").status() == 200

    for it in oldest { expect eve.delete(it).status() == 204 }
    replies = tasks.map([probe, other, probe], agent => post_incident(agent))
    expect replies.map(it => it.status()).sorted() == [201, 409, 409]

    for _ in 0..1_000 { expect post_incident(ann).status() == 201 }
    expect post_incident(ann).status() == 409
    expect_kept_for_people(probe)
  })
}
