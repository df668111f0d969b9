import server/scenarios { as_user, count_writes_containing, wait }
import ./scenes {
  logged_in, new_agent, new_incident, new_person, person_path, post_anomaly, post_edges,
  with_server,
}

with scenarios

test "a key is shown once, and stays listed when it's revoked" {
  with_server(() => {
    eve = new_person("eve", "engineer")
    made = eve.post("/agents", `{"label":"probe"}`)
    expect not eve.get("/agents").contains(made.text_at("key"))
    expect count_writes_containing(made.text_at("key")) == 0

    expect eve.delete("/agents/{made.text_at("id")}").status() == 204
    expect eve.get("/agents").json_at("agents.0.revoked") == "true"
  })
}

test "a responder can't make a key, and an old session needs its password" {
  with_server(() => {
    (root, ann) = (logged_in("root"), new_person("ann", "responder"))
    expect ann.post("/agents", `{"label":"probe"}`).status() == 403

    wait(11m)
    expect root.post("/agents", `{"label":"probe"}`).status() == 403
    expect root.post("/agents", `{"label":"probe","password":"root password"}`).status() == 201
  })
}

test "a key can't do a person's work" {
  with_server(() => {
    probe = new_agent("probe")
    expect probe.get("/edges").status() == 401
    expect post_edges(probe, []).status() == 401
    expect probe.post("/agents", `{"label":"another"}`).status() == 401
  })
}

test "a removed person's key is marked, even if their name is taken, and works until it's revoked" {
  with_server(() => {
    (root, eve) = (logged_in("root"), new_person("eve", each("engineer", "admin")))
    _ = new_agent("root's")
    made = eve.post("/agents", `{"label":"eve's"}`)
    for i in 0..2 {
      expect root.get("/agents").json_at("agents.{i}.creator_removed") == "false"
    }

    expect root.delete(person_path("eve")).status() == 204
    _ = new_person("eve", "engineer")
    listed = root.get("/agents")
    expect listed.json_at("agents.0.creator_removed") == "false"
    expect listed.json_at("agents.1.creator_removed") == "true"
    expect listed.text_at("agents.1.creator") == made.text_at("creator")

    probe = as_user("probe").with_header("authorization", "Bearer {made.text_at("key")}")
    incident = new_incident(root)
    expect post_anomaly(probe, incident, "db", 1).status() == 200
    expect root.delete("/agents/{made.text_at("id")}").status() == 204
    expect post_anomaly(probe, incident, "db", 1).status() == 401
  })
}
