import tasks
import server/scenarios { checkpoint, kill, start }
import ./scenes {
  Outage, edge_json, list_of, named, new_incident, new_outage, post_anomaly, post_edges,
  small_outage, start_ms, with_server,
}

with scenarios

test "the list has the origins, and a reason for each other service" {
  with_server(() => {
    Outage { root, probe, incident, .. } = small_outage()
    _ = post_anomaly(probe, incident, "api", start_ms + 18)
    list = root.get("{incident}/origins")
    expect list.json_at("is_complete") == "true"
    expect list.json_at("origins.0")
      == `{"service":"db","at_ms":1800000000000,"earlier_failures":0,"later_failures":2,"may_be_first":true}`
    expect list.json_at("origins.1")
      == `{"service":"web","at_ms":1800000000020,"earlier_failures":2,"later_failures":0,"may_be_first":false}`
    expect list.text_at("ruled_out.0.service") == "api"
    expect list.json_at("ruled_out.0.ruled_out_by")
      == `{"service":"web","delay_ms":2,"outcome":"too_soon","least_ms":5}`
  })
}

test "the list follows every kind of change" {
  with_server(() => {
    Outage { root, probe, incident, .. } = small_outage()
    expect named(root, incident) == ["db", "web"]
    _ = post_anomaly(probe, incident, "mail", start_ms + 10)
    expect named(root, incident) == ["web"]
    _ = post_edges(root, [edge_json("db", "mail", 10, 10)])
    expect named(root, incident) == ["db", "web"]
    _ = post_edges(root, [edge_json("db", "mail", 11, 11)])
    expect named(root, incident) == ["web"]
    _ = root.delete("{incident}/anomalies?service=mail")
    expect named(root, incident) == ["db", "web"]
    _ = post_anomaly(probe, incident, "db", start_ms - 11)
    expect named(root, incident) == ["web"]
    _ = post_anomaly(probe, incident, "web", start_ms + 19)
    expect named(root, incident) == ["db", "web"]

    kill()
    start([])
    expect named(root, incident) == ["db", "web"]
    _ = root.delete("/edges?from=api&to=web")
    expect named(root, incident) == ["web"]
    _ = root.delete(incident)
    expect root.get("{incident}/origins").status() == 404
  })
}

test "a list is worked out once, until its own data changes" {
  with_server(() => {
    Outage { root, probe, incident, .. } = small_outage()
    since = checkpoint()
    _ = tasks.map_index(3, _ => named(root, incident))
    _ = post_anomaly(probe, incident, "db", start_ms + 1)
    _ = post_edges(root, [edge_json("db", "api", 10, 20)])
    other = new_incident(root)
    for service in ["a", "b"] { _ = post_anomaly(probe, other, service, 1) }

    // The two incidents have the same revision.
    expect named(root, incident) == ["db", "web"] and named(root, other) == ["a", "b"]
    expect since.log_lines().count(line => line.contains("worked out origins")) == 2
  })
}

test "a read that races with a report doesn't leave an old list behind" {
  with_server(() => {
    Outage { root, probe, incident, .. } = small_outage()
    _ = simulate(
      only: [],
      () => tasks.all(
        () => named(root, incident),
        () => {
          _ = post_anomaly(probe, incident, "mail", start_ms + 10)
          expect named(root, incident) == ["web"]
        },
      ),
    )

    expect named(root, incident) == ["web"]
  })
}

test "while several agents report and read at once, each answer has its reader's report" {
  with_server(() => {
    Outage { root, probe, incident, .. } = small_outage()
    _ = simulate(only: [], () => tasks.map_index(3, i => {
      _ = post_anomaly(probe, incident, "new-{i}", start_ms + 10)
      expect root.get("{incident}/explanation?service=db").contains("new-{i}")
      expect root.get("{incident}/explanation?service=new-{i}").status() == 200
      _ = post_edges(root, [edge_json("new-{i}", "web", 10, 10)])
      expect named(root, incident).has("new-{i}")
    }))
  })
}

test "a responder can drill into each candidate, and each path" {
  with_server(() => {
    Outage { root, probe, incident, .. } = small_outage()
    expect root.get("{incident}/explanation?service=db").text_at("standing") == "origin"
    expect root.get("{incident}/explanation?service=web").int_at("failures.size") == 0

    _ = post_anomaly(probe, incident, "api", start_ms + 21)
    why = root.get("{incident}/explanation?service=db")
    expect why.text_at("standing") == "ruled_out"
    expect why.json_at("failures.0")
      == `{"service":"web","delay_ms":20,"outcome":"explained","least_ms":15,"greatest_ms":30}`
    expect why.json_at("failures.1")
      == `{"service":"api","delay_ms":21,"outcome":"too_late","greatest_ms":20}`
    expect root.get("{incident}/path?from=db&to=web").json_at("path")
      == "[{edge_json("db", "api", 10, 20)},{edge_json("api", "web", 5, 10)}]"

    expect root.get("{incident}/path?from=web&to=db").status() == 409
    expect root.get("{incident}/explanation?service=mail").status() == 404
  })
}

// An edge each way, on which a failure spreads at once or takes up to a minute.
fn both_ways(a: Str, b: Str) -> List<Text> {
  [edge_json(a, b, 0, 60_000), edge_json(b, a, 0, 60_000)]
}

// Twelve services all lead to each other, and db leads to two of them.
fn mesh(db_to_api_ms: Int) -> List<Text> {
  names: List<Text> = ["api", "web"] + List.filled_by(10, i => "m{i}")
  var edges: List<Text> = [
    edge_json("db", "api", 0, db_to_api_ms),
    edge_json("db", "web", 0, 60_000),
  ]
  for at, name in names {
    for other in names[..at] { edges.extend(both_ways(name, other)) }
  }

  edges
}

// Eight rows of eight, with db in a corner and api beside it.
fn grid() -> List<Text> {
  names: List<Text> = ["db", "api"] + List.filled_by(62, i => "g{i + 2}")
  var edges = List<Text>()
  for at, name in names {
    if at % 8 > 0 { edges.extend(both_ways(name, names[at - 1])) }
    if at >= 8 { edges.extend(both_ways(name, names[at - 8])) }
  }

  edges
}

// db fails, and api does 100 ms later. Returns the service that the path between them begins with.
fn first_stop_from_db(edges: [Text]) -> Text {
  Outage { root, incident, .. } = new_outage(edges, [("db", 0), ("api", 100)])
  expect named(root, incident) == ["db", "api"] and list_of(root, incident).is_complete
  why = root.get("{incident}/explanation?service=db")
  expect why.text_at("standing") == "origin" and why.text_at("failures.0.outcome") == "explained"
  root.get("{incident}/path?from=db&to=api").text_at("path.0.to")
}

test "with least delays of 0, a direct edge that fits is found among many cycles" {
  edges = if each(true, false) { mesh(db_to_api_ms: 60_000) } else { grid() }
  with_server(() => { expect first_stop_from_db(edges) == "api" })
}

test "with least delays of 0, so is a short way around an edge that doesn't fit" {
  with_server(() => { expect first_stop_from_db(mesh(db_to_api_ms: 50)) == "web" })
}

test "open pages hear of each change to their own incident or the graph, and of nothing else" {
  with_server(() => {
    Outage { root, probe, incident, .. } = small_outage()
    streams = [root.stream("{incident}/events"), root.stream("{incident}/events")]
    for live in streams { expect live.read_for(1s).size == 1 }

    _ = post_anomaly(probe, incident, "mail", start_ms + 10)
    for live in streams { expect live.read_for(1s).size == 1 }
    _ = post_edges(root, [edge_json("db", "mail", 10, 10)])
    for live in streams { expect live.read_for(1s).size == 1 }

    _ = post_anomaly(probe, incident, "mail", start_ms + 11)
    _ = post_anomaly(probe, new_incident(root), "mail", 1)
    for live in streams { expect live.read_for(3s).is_empty() }

    _ = root.delete(incident)
    for live in streams { expect live.next(3s).is_closed() }
    expect root.get("{incident}/events").status() == 404
  })
}
