import server/scenarios { anonymous }
import ./scenes { logged_in, new_agent, new_incident, new_person, with_server }

with scenarios

test "people and agents open incidents, and see the newest first" {
  with_server(() => {
    (ann, probe) = (new_person("ann", "responder"), new_agent("probe"))
    expect ann.post("/incidents", `{"title":"Checkout is down"}`).status() == 201
    expect probe.post("/incidents", `{"title":"Search is slow"}`).status() == 201
    expect ann.post("/incidents", `{"title":""}`).status() == 400

    expect ann.get("/incidents").text_at("incidents.0.title") == "Search is slow"
    expect probe.get("/incidents").text_at("incidents.1.title") == "Checkout is down"
    expect anonymous().get("/incidents").status() == 401
  })
}

test "an engineer can remove an incident" {
  with_server(() => {
    (ann, root) = (new_person("ann", "responder"), logged_in("root"))
    incident = new_incident(ann)
    expect ann.delete(incident).status() == 403
    expect root.delete(incident).status() == 204
    expect root.delete(incident).status() == 404
    expect ann.get("/incidents").int_at("incidents.size") == 0
  })
}
