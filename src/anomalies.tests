import tasks
import server/scenarios { stored_rows }
import ./scenes { logged_in, new_agent, new_incident, post_anomaly, with_server }

with scenarios

test "the earliest report is kept, with the agent that made it" {
  with_server(() => {
    (root, east, west) = (logged_in("root"), new_agent("east"), new_agent("west"))
    (incident, other) = (new_incident(root), new_incident(root))
    expect post_anomaly(east, incident, "db", 100).int_at("at_ms") == 100
    expect post_anomaly(west, incident, "db", 90).int_at("at_ms") == 90
    expect post_anomaly(east, incident, "db", 95).int_at("at_ms") == 90
    expect post_anomaly(east, other, "db", 95).int_at("at_ms") == 95

    kept = root.get("{incident}/anomalies")
    expect kept.int_at("anomalies.size") == 1 and kept.int_at("anomalies.0.at_ms") == 90
    expect kept.text_at("anomalies.0.agent") == root.get("/agents").text_at("agents.1.id")
  })
}

test "a report needs a live key, an incident and a time in range" {
  with_server(() => {
    (root, probe) = (logged_in("root"), new_agent("probe"))
    incident = new_incident(root)
    expect post_anomaly(root, incident, "db", 1).status() == 401
    expect post_anomaly(probe, "/incidents/missing", "db", 1).status() == 404
    expect post_anomaly(probe, incident, "db", -1).status() == 400
    expect post_anomaly(probe, incident, "db", 253_402_300_800_000).status() == 400

    _ = root.delete("/agents/{root.get("/agents").text_at("agents.0.id")}")
    expect post_anomaly(probe, incident, "db", 1).status() == 401
    expect stored_rows("reports").is_empty()
  })
}

test "a wrong report can be removed, and an incident takes its reports with it" {
  with_server(() => {
    (root, probe) = (logged_in("root"), new_agent("probe"))
    incident = new_incident(root)
    _ = post_anomaly(probe, incident, "db", 1)
    expect root.delete("{incident}/anomalies?service=db").status() == 204
    expect root.delete("{incident}/anomalies?service=db").status() == 404
    expect post_anomaly(probe, incident, "db", 100).int_at("at_ms") == 100

    _ = root.delete(incident)
    expect stored_rows("reports").is_empty()
  })
}

test "whatever fails while agents race, the earliest acknowledged time isn't lost" {
  with_server(() => {
    (root, agents) = (logged_in("root"), [new_agent("a"), new_agent("b"), new_agent("c")])
    incident = new_incident(root)
    replies =
      simulate(() => tasks.map_index(3, i => post_anomaly(agents[i], incident, "db", 10 + i)))
    kept = root.get("{incident}/anomalies")
    for i, reply in replies {
      if reply.end is :status(200) { expect 10 <= kept.int_at("anomalies.0.at_ms") <= 10 + i }
    }
  })
}
