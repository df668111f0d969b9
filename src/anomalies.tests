import tasks
import server/scenarios { TestClient, kill, power_loss, set_disk_fault, start, stored_rows }
import ./scenes {
  Outage, edge_json, logged_in, new_agent, new_incident, new_outage, post_anomaly, start_ms,
  with_server,
}

with scenarios

test "the earliest report is kept, with the agent that made it" {
  with_server(() => {
    (root, east, west) = (logged_in("root"), new_agent("east"), new_agent("west"))
    (incident, other) = (new_incident(root), new_incident(root))
    expect post_anomaly(east, incident, "db", 100).int_at("at_ms") == 100
    expect post_anomaly(west, incident, "db", 90).int_at("at_ms") == 90
    expect post_anomaly(east, incident, "db", 95).int_at("at_ms") == 90
    expect post_anomaly(east, other, "db", 95).int_at("at_ms") == 95

    kept = root.get("{incident}/anomalies")
    expect kept.int_at("anomalies.size") == 1 and kept.int_at("anomalies.0.at_ms") == 90
    expect kept.text_at("anomalies.0.agent") == root.get("/agents").text_at("agents.1.id")
  })
}

test "a report needs a live key, an incident and a time in range" {
  with_server(() => {
    (root, probe) = (logged_in("root"), new_agent("probe"))
    incident = new_incident(root)
    expect post_anomaly(root, incident, "db", 1).status() == 401
    expect post_anomaly(probe, "/incidents/missing", "db", 1).status() == 404
    expect post_anomaly(probe, incident, "db", -1).status() == 400
    expect post_anomaly(probe, incident, "db", 253_402_300_800_000).status() == 400

    _ = root.delete("/agents/{root.get("/agents").text_at("agents.0.id")}")
    expect post_anomaly(probe, incident, "db", 1).status() == 401
    expect stored_rows("reports").is_empty()
  })
}

test "a wrong report can be removed, and an incident takes its reports with it" {
  with_server(() => {
    (root, probe) = (logged_in("root"), new_agent("probe"))
    incident = new_incident(root)
    _ = post_anomaly(probe, incident, "db", 1)
    expect root.delete("{incident}/anomalies?service=db").status() == 204
    expect root.delete("{incident}/anomalies?service=db").status() == 404
    expect post_anomaly(probe, incident, "db", 100).int_at("at_ms") == 100

    _ = root.delete(incident)
    expect stored_rows("reports").is_empty()
  })
}

test "whatever fails while agents race, the earliest acknowledged time isn't lost" {
  with_server(() => {
    (root, agents) = (logged_in("root"), [new_agent("a"), new_agent("b"), new_agent("c")])
    incident = new_incident(root)
    replies =
      simulate(() => tasks.map_index(3, i => post_anomaly(agents[i], incident, "db", 10 + i)))
    kept = root.get("{incident}/anomalies")
    for i, reply in replies {
      if reply.end is :status(200) { expect 10 <= kept.int_at("anomalies.0.at_ms") <= 10 + i }
    }
  })
}

// db explains each of `size` services, which have been reported. db itself hasn't.
fn victims_of_db(size: Int) -> Outage {
  victims = List.filled_by(size, i => "s{i}")
  new_outage(victims.map(it => edge_json("db", it, 10, 20)), victims.map(it => (it[..], 15)))
}

// The incident has nothing undecided, so its list is complete unless a report was refused.
fn expect_mark(client: TestClient, incident: Str, is_marked: Bool) {
  list = client.get("{incident}/origins")
  expect list.json_at("is_complete") == "{not is_marked}" and list.int_at("undecided.size") == 0
  expect list.json_at("reports_refused") == "{is_marked}"
}

fn expect_warning(client: TestClient, incident: Str, is_marked: Bool) {
  for page in ["", "/explanation?service=s0", "/path?from=s0&to=s1"] {
    shown = client.get("/pages{incident}{page}")
    expect shown.status() == 200 and not shown.contains("too many paths")
    expect shown.contains("Some failures were turned away") == is_marked
    expect shown.contains("The true origin may be among them") == is_marked
  }
}

test "once a full incident turns a report away, its list and its pages say so for good" {
  set_time_limit(5m)
  with_server(() => {
    Outage { root, probe, incident, .. } = victims_of_db(1_000)
    (other, revoked) = (new_incident(root), new_agent("revoked"))
    _ = root.delete("/agents/{root.get("/agents").text_at("agents.1.id")}")

    // None of these is refused for want of room.
    again = post_anomaly(probe, incident, "s5", start_ms + 16)
    expect again.status() == 200 and again.int_at("at_ms") == start_ms + 15
    expect probe.post("{incident}/anomalies", `{"service":"db"}`).status() == 400
    expect post_anomaly(revoked, incident, "db", start_ms).status() == 401
    victims = root.get("{incident}/origins")
    expect victims.int_at("origins.size") == 1_000

    live = root.stream("{incident}/events")
    expect live.read_for(1s).size == 1
    expect post_anomaly(probe, incident, "db", start_ms).status() == 409
    expect_mark(root, incident, true)
    expect victims.json_at("is_complete") == "true"
      and victims.json_at("reports_refused") == "false"
    expect live.next(1s).header("event") == "changed"
    marked = root.get("{incident}/origins")
    expect marked.json_at("origins") == victims.json_at("origins")
    expect_mark(root, other, false)

    // A second refusal changes nothing.
    expect post_anomaly(probe, incident, "dns", start_ms).body
      == `{"error":"conflict","message":"An incident can have at most 1,000 failed services."}`
    expect live.read_for(3s).is_empty()

    kill()
    start([])
    expect root.get("{incident}/origins").body == marked.body
    expect root.delete("{incident}/anomalies?service=s999").status() == 204
    expect post_anomaly(probe, incident, "db", start_ms).status() == 200
    list = root.get("{incident}/origins")
    expect list.int_at("origins.size") == 1_000 and list.text_at("origins.0.service") == "db"
    expect_mark(root, incident, true)
  })
}

test "a failure that's set aside still counts toward the 1,000" {
  set_time_limit(5m)
  with_server(() => {
    Outage { root, probe, incident, .. } = victims_of_db(1_000)
    expect scenes.post_set_aside(root, incident, "s0", start_ms + 15).status() == 204
    expect_mark(root, incident, false)
    expect post_anomaly(probe, incident, "db", start_ms).status() == 409
    expect_mark(root, incident, true)
  })
}

test "each of an incident's pages warns once a report has been turned away" {
  set_time_limit(5m)
  with_server(() => {
    Outage { root, probe, incident, .. } = victims_of_db(1_000)
    expect post_anomaly(probe, incident, "s0", start_ms + 14).status() == 200
    expect_warning(root, incident, false)
    expect post_anomaly(probe, incident, "db", start_ms).status() == 409
    expect_warning(root, incident, true)
  })
}

// There's room for one of the three. Each agent asks for the list as soon as it has its reply.
test "whatever fails, once an agent is told that an incident is full, its list isn't complete" {
  set_time_limit(10m)
  with_server(() => {
    Outage { root, probe, incident, .. } = victims_of_db(999)
    expect root.get("{incident}/origins").json_at("is_complete") == "true"
    replies = simulate(() => tasks.map_index(3, i => {
      reply = post_anomaly(probe, incident, "new-{i}", start_ms + 15)
      if reply.end is :status(409) {
        list = root.get("{incident}/origins")
        if list.end is :status(200) { expect list.json_at("is_complete") == "false" }
      }

      reply
    }))

    power_loss()
    start([])
    if replies.any(it => it.end is :status(409)) { expect_mark(root, incident, true) }
  })
}

// README.md gives this limit. test/refused_report.stet has a 507 whose mark can be saved.
test "if the disk takes not even the mark, the agent still gets 507" {
  with_server(() => {
    Outage { root, probe, incident, .. } = victims_of_db(1)
    set_disk_fault(:full)
    expect post_anomaly(probe, incident, "db", start_ms).status() == 507
    expect_mark(root, incident, false)
  })
}
