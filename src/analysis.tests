import tasks
import server/scenarios { TestClient, checkpoint, kill, start }
import ./model
import ./scenes {
  Outage, edge_json, named, new_incident, new_outage, post_anomaly, post_edges, with_server,
}

with scenarios

test "the list has the origins, and a reason for each other service" {
  with_server(() => {
    Outage { root, probe, incident } = new_outage()
    _ = post_anomaly(probe, incident, "api", 1018)
    list = root.get("{incident}/origins")
    expect list.json_at("is_complete") == "true"
    expect list.json_at("origins.0")
      == `{"service":"db","at_ms":1000,"earlier_failures":0,"later_failures":2,"may_be_first":true}`
    expect list.json_at("origins.1")
      == `{"service":"web","at_ms":1020,"earlier_failures":2,"later_failures":0,"may_be_first":false}`
    expect list.text_at("ruled_out.0.service") == "api"
    expect list.json_at("ruled_out.0.ruled_out_by")
      == `{"service":"web","delay_ms":2,"outcome":"too_soon","least_ms":5}`
  })
}

test "the list follows every kind of change" {
  with_server(() => {
    Outage { root, probe, incident } = new_outage()
    expect named(root, incident) == ["db", "web"]
    _ = post_anomaly(probe, incident, "mail", 1010)
    expect named(root, incident) == ["web"]
    _ = post_edges(root, [edge_json("db", "mail", 10, 10)])
    expect named(root, incident) == ["db", "web"]
    _ = post_edges(root, [edge_json("db", "mail", 11, 11)])
    expect named(root, incident) == ["web"]
    _ = root.delete("{incident}/anomalies?service=mail")
    expect named(root, incident) == ["db", "web"]
    _ = post_anomaly(probe, incident, "db", 989)
    expect named(root, incident) == ["web"]
    _ = post_anomaly(probe, incident, "web", 1019)
    expect named(root, incident) == ["db", "web"]

    kill()
    start([])
    expect named(root, incident) == ["db", "web"]
    _ = root.delete("/edges?from=api&to=web")
    expect named(root, incident) == ["web"]
    _ = root.delete(incident)
    expect root.get("{incident}/origins").status() == 404
  })
}

test "a list is worked out once, until its own data changes" {
  with_server(() => {
    Outage { root, probe, incident } = new_outage()
    since = checkpoint()
    _ = tasks.map_index(3, _ => named(root, incident))
    _ = post_anomaly(probe, incident, "db", 1001)
    _ = post_edges(root, [edge_json("db", "api", 10, 20)])
    other = new_incident(root)
    for service in ["a", "b"] { _ = post_anomaly(probe, other, service, 1) }

    // The two incidents have the same revision.
    expect named(root, incident) == ["db", "web"] and named(root, other) == ["a", "b"]
    expect since.log_lines().count(line => line.contains("worked out origins")) == 2
  })
}

test "a read that races with a report doesn't leave an old list behind" {
  with_server(() => {
    Outage { root, probe, incident } = new_outage()
    _ = simulate(
      only: [],
      () => tasks.all(
        () => named(root, incident),
        () => {
          _ = post_anomaly(probe, incident, "mail", 1010)
          expect named(root, incident) == ["web"]
        },
      ),
    )

    expect named(root, incident) == ["web"]
  })
}

test "while several agents report and read at once, each answer has its reader's report" {
  with_server(() => {
    Outage { root, probe, incident } = new_outage()
    _ = simulate(only: [], () => tasks.map_index(3, i => {
      _ = post_anomaly(probe, incident, "new-{i}", 1010)
      expect root.get("{incident}/explanation?service=db").contains("new-{i}")
      expect root.get("{incident}/explanation?service=new-{i}").status() == 200
      _ = post_edges(root, [edge_json("new-{i}", "web", 10, 10)])
      expect named(root, incident).has("new-{i}")
    }))
  })
}

test "a responder can drill into each candidate, and each path" {
  with_server(() => {
    Outage { root, probe, incident } = new_outage()
    expect root.get("{incident}/explanation?service=db").text_at("standing") == "origin"
    expect root.get("{incident}/explanation?service=web").int_at("failures.size") == 0

    _ = post_anomaly(probe, incident, "api", 1021)
    why = root.get("{incident}/explanation?service=db")
    expect why.text_at("standing") == "ruled_out"
    expect why.json_at("failures.0")
      == `{"service":"web","delay_ms":20,"outcome":"explained","least_ms":15,"greatest_ms":30}`
    expect why.json_at("failures.1")
      == `{"service":"api","delay_ms":21,"outcome":"too_late","greatest_ms":20}`
    expect root.get("{incident}/path?from=db&to=web").json_at("path")
      == "[{edge_json("db", "api", 10, 20)},{edge_json("api", "web", 5, 10)}]"

    expect root.get("{incident}/path?from=web&to=db").status() == 409
    expect root.get("{incident}/explanation?service=mail").status() == 404
  })
}

test "open pages hear of each change to their own incident or the graph, and of nothing else" {
  with_server(() => {
    Outage { root, probe, incident } = new_outage()
    streams = [root.stream("{incident}/events"), root.stream("{incident}/events")]
    for live in streams { expect live.read_for(1s).size == 1 }

    _ = post_anomaly(probe, incident, "mail", 1010)
    for live in streams { expect live.read_for(1s).size == 1 }
    _ = post_edges(root, [edge_json("db", "mail", 10, 10)])
    for live in streams { expect live.read_for(1s).size == 1 }

    _ = post_anomaly(probe, incident, "mail", 1011)
    _ = post_anomaly(probe, new_incident(root), "mail", 1)
    for live in streams { expect live.read_for(3s).is_empty() }

    _ = root.delete(incident)
    for live in streams { expect live.next(3s).is_closed() }
    expect root.get("{incident}/events").status() == 404
  })
}

type Name = a | b | c
type Small = Int where 0 <= it <= 3
type Slot = Int where 0 <= it <= 1

type Action =
  | save_edge(Name, Name, Small, Small)
  | remove_edge(Name, Name)
  | report(Slot, Name, Small)
  | remove_report(Slot, Name)
  | crash

type Actions = List<Action> where it.size <= 12

// Reading after each step fills the cache, so that the next step has an old answer to get past.
test "two incidents' lists and explanations follow the model through any changes" (
  actions: Actions,
) {
  set_time_limit(5m)
  with_server(() => {
    (root, probe) = (scenes.logged_in("root"), scenes.new_agent("probe"))
    incidents = [new_incident(root), new_incident(root)]
    var edges = List<Edge>(), times = [Map<Text, Int>(), Map<Text, Int>()]
    opening: List<Action> = [
      :save_edge(:a, :b, 1, 1),
      :report(0, :a, 0),
      :report(0, :b, 2),
      :report(1, :a, 1),
      :report(1, :c, 3),
    ]
    for action in opening + actions {
      match action {
        :save_edge(from, to, least_ms, extra_ms) => {
          saved = post_edges(root, [edge_json(from.name, to.name, least_ms, least_ms + extra_ms)])
          expect saved.status() == if from == to { 400 } else { 204 }
          edges.retain(it => it.from != from.name or it.to != to.name)
          if from != to {
            edges.push(model.edge(from.name, to.name, least_ms, least_ms + extra_ms))
          }
        }
        :remove_edge(from, to) => {
          _ = root.delete("/edges?from={from.name}&to={to.name}")
          edges.retain(it => it.from != from.name or it.to != to.name)
        }
        :report(slot, service, at_ms) => {
          _ = post_anomaly(probe, incidents[slot], service.name, at_ms)
          times[slot][service.name] = min(at_ms, times[slot].get(service.name) else at_ms)
        }
        :remove_report(slot, service) => {
          _ = root.delete("{incidents[slot]}/anomalies?service={service.name}")
          _ = times[slot].swap_remove(service.name)
        }
        :crash => {
          kill()
          start([])
        }
      }

      for slot, incident in incidents { expect_served(root, incident, edges, times[slot]) }
    }
  })
}

fn expect_served(client: TestClient, incident: Str, edges: [Edge], times: Map<Text, Int>) {
  all = times
    .map((service, at_ms) => Anomaly { service, at_ms })
    .sorted_by(it => (it.at_ms, it.service[..]))
  origins = all.filter(it => model.is_origin(edges, all, it))
  expect named(client, incident) == origins.map(it => "{it.service}")
  for failed in all {
    why = client.get("{incident}/explanation?service={failed.service}")
    expect why.text_at("standing") == if origins.has(failed) { "origin" } else { "ruled_out" }
  }
}
