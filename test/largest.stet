// Runs the largest graph and incident through the built server, on real sockets and files. Part of
// the graph is a long chain of the slowest edges, and the rest is too tangled to search.
import error
import exec
import json { Json }
import tasks
import ./support/built_server { Anomaly, Caller, insist, log_in, start }

data Edge is Json { from: Text, to: Text, least_ms: Int, greatest_ms: Int }
data Edges is Json { edges: List<Edge> }

const longest_delay_ms = 2_592_000_000
const hour_ms = 3_600_000

fn save(root: Caller, edges: [Edge]) {
  for batch in edges.chunks(5_000) {
    _ = root.call("POST", "/edges", json.encode(Edges { edges: copy batch }))
  }
}

const crowd_size = 200
const chain_size = 50_000 - 20 * 19 - crowd_size - 5

fn exact(from: Str, to: Str, ms: Int) -> Edge { Edge { from, to, least_ms: ms, greatest_ms: ms } }

fn link(i: Int) -> Text { "link-{i}" }

fn chain_anomaly(i: Int) -> Anomaly {
  Anomaly { service: link(49 * i), at_ms: hour_ms + 49 * i * longest_delay_ms }
}

fn largest_graph() -> List<Edge> {
  var edges = List.filled_by(chain_size, i => {
    Edge {
      from: link(i),
      to: link(i + 1),
      least_ms: longest_delay_ms - 1,
      greatest_ms: longest_delay_ms,
    }
  })

  for from in 0..20 {
    for to in 0..20 {
      if from != to { edges.push(exact("knot-{from}", "knot-{to}", 2)) }
    }
  }

  for i in 0..crowd_size { edges.push(exact("h{i}", "knot-0", 2)) }
  edges.extend([exact("knot-1", "y", 2), exact("knot-2", "x", 2)])
  edges.extend([exact("x", "m", 1), exact("m", "y", 1), exact("x", "y", 0)])
  edges
}

fn check_chain(root: Caller, id: Str) {
  list = root.call("GET", "/incidents/{id}/origins")
  insist(list.at("origins").items().count() == 1_000, "each link of the chain is an origin")
  insist(list.at("reports_refused").bool(), "the refusal outlasts a kill")
  insist(not list.at("is_complete").bool(), "the list admits that a report was refused")

  why = root.call("GET", "/incidents/{id}/explanation?service=link-0")
  insist(why.at("standing").text() == "origin", "the first link explains the others")

  trail = root.call("GET", "/incidents/{id}/path?from=link-0&to=link-48951")
  insist(trail.at("path").items().count() == 48_951, "the path is whole")
  insist(trail.at("failure").at("least_ms").int() == 126_880_991_951_049, "the sum is exact")
}

// The first link is reported again, an hour earlier than the slowest path allows.
fn check_controls(root: Caller, agent: Caller, id: Str) {
  for i in 1..998 {
    _ = root.call("POST", "/incidents/{id}/set_aside", json.encode(chain_anomaly(i)))
  }

  agent.report(id, Anomaly { service: link(0), at_ms: 0 })
  for (tolerance_ms, count) in [(hour_ms - 1, 2), (hour_ms, 3)] {
    sent = json.object().put("tolerance_ms", tolerance_ms).finish()
    _ = root.call("POST", "/incidents/{id}/tolerance", sent)
    list = root.call("GET", "/incidents/{id}/origins")
    insist(list.at("set_aside").items().count() == 997, "all that's set aside is listed")
    insist(list.at("origins").items().count() == count, "the tolerance counts once for a long path")
  }

  page = root.send("GET", "/pages/incidents/{id}/path?from=link-0&to=link-48951").body
  insist(page.contains("It fits only by the tolerance."), "the path's page says how it fits")
}

// No path through the knot has an odd delay, but only trying them all would show that.
fn check_knot(root: Caller, agent: Caller) {
  id = agent.open_incident([
    Anomaly { service: "knot-0", at_ms: 0 },
    Anomaly { service: "knot-1", at_ms: 31 },
  ])
  list = root.call("GET", "/incidents/{id}/origins")
  insist(not list.at("is_complete").bool(), "the list admits that it's incomplete")
  insist(list.at("undecided").item(0).at("service").text() == "knot-0", "knot-0 is undecided")
}

// The other candidates use up every spare step in the knot, and x needs a short search to get to y.
fn check_crowd(root: Caller, agent: Caller) {
  var anomalies = List.filled_by(crowd_size, i => Anomaly { service: "h{i}", at_ms: 0 })
  anomalies.extend([Anomaly { service: "x", at_ms: 25 }, Anomaly { service: "y", at_ms: 27 }])
  list = root.call("GET", "/incidents/{agent.open_incident(anomalies)}/origins")
  insist(list.at("undecided").items().count() == crowd_size, "only the hard ones are undecided")
  insist(list.at("origins").item(0).at("service").text() == "x", "x is named")
}

// Agents keep reporting during an outage, so each responder asks about newer data than the last.
// These answers take seconds, and one that's worked out anew has another count of failures.
fn check_rush(root: Caller, agent: Caller) {
  var anomalies = List.filled_by(crowd_size, i => Anomaly { service: "h{i}", at_ms: 1 })
  anomalies.extend(List.filled_by(19, i => Anomaly { service: "knot-{i + 1}", at_ms: 32 }))
  id = agent.open_incident(anomalies)
  routes: List<Url> = [
    "/incidents/{id}/origins",
    "/incidents/{id}/explanation?service=h0",
    "/pages/incidents/{id}",
    "/pages/incidents/{id}/explanation?service=h0",
  ]

  replies = tasks.map_index(12, i => {
    _ = tasks.sleep(20ms * i)
    agent.report(id, Anomaly { service: "early-{i}", at_ms: 0 })
    tasks.map(routes, route => root.send("GET", route).body)
  })

  for route in 0..routes.size {
    answers = Set.of(replies.map(it => copy it[route]))
    insist(answers.size <= 6, "those who wait at the same time share the work")
  }
}

fn main() {
  var server = start()
  root = log_in("root")
  agent = root.new_agent()

  save(root, largest_graph())
  id = agent.open_incident(List.filled_by(1_000, i => chain_anomaly(i)))

  one_too_many = Anomaly { service: link(1), at_ms: longest_delay_ms }
  agent.report(id, one_too_many) catch error.Error { code: "409", .. } {}

  _ = exec.stop(server, :kill, 0s)
  server = start()
  check_chain(root, id)
  check_controls(root, agent, id)
  check_knot(root, agent)
  check_crowd(root, agent)
  check_rush(root, agent)
  insist(exec.stop(server, :term, 10s) is :exited(0), "the server stops cleanly")
}
