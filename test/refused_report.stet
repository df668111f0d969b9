// Has the built server turn the true origin's report away, because its memory is full.
import error
import exec
import tasks
import ./support/built_server { Anomaly, Caller, insist, log_in, start }

const start_ms = 1_800_000_000_000

// Returns false if the report gets 507.
fn is_stored(agent: Caller, id: Str, service: Str, at_ms: Int) -> Bool {
  agent.report(id, Anomaly { service, at_ms }) catch error.Error { code: "507", .. } {
    return false
  }

  true
}

fn expect_marks(root: Caller, marked: Str, unmarked: Str) {
  list = root.call("GET", "/incidents/{marked}/origins")
  insist(list.at("reports_refused").bool(), "a report that gets 507 marks its incident")
  insist(not list.at("is_complete").bool(), "the list admits that it's incomplete")
  page = root.send("GET", "/pages/incidents/{marked}").body
  insist(page.contains("Some failures were turned away"), "the page warns of it")
  other = root.call("GET", "/incidents/{unmarked}/origins")
  insist(other.at("is_complete").bool(), "a list that lost nothing stays complete")
}

// Each of these incidents has web at 15 ms, and gets one report: of web or of a new service, and
// with an earlier, the same or a later time. The memory is full, so some are turned away.
fn check_each_kind(root: Caller, agent: Caller, ids: [Text]) {
  for i, id in ids {
    agent.fill_memory()
    is_kept = is_stored(agent, id, ["web", "db"][i / 3], start_ms + 14 + i % 3)
    list = root.call("GET", "/incidents/{id}/origins")
    insist(list.at("is_complete").bool() == is_kept, "a list is complete just if it lost nothing")
  }
}

fn main() {
  var server = start([exec.Variable { name: "STET_MEMORY", value: "64M" }])
  root = log_in("root")
  agent = root.new_agent()
  _ = root.call(
    "POST",
    "/edges",
    `{"edges":[{"from":"db","to":"web","least_ms":10,"greatest_ms":20}]}`,
  )
  (a, b) = (root.open_incident(), root.open_incident())
  others = List.filled_by(6, _ => root.open_incident())
  for id in others + [a, b] {
    insist(is_stored(agent, id, "web", start_ms + 15), "there's room at first")
  }

  _ = tasks.map_index(16, _ => agent.fill_memory())

  // The server frees some memory now and then, and may just have.
  while is_stored(agent, a, "db", start_ms) {
    _ = root.call("DELETE", "/incidents/{a}/anomalies?service=db")
    agent.fill_memory()
  }

  insist(is_stored(agent, b, "web", start_ms + 15), "a repeat needs no room")
  expect_marks(root, marked: a, unmarked: b)
  check_each_kind(root, agent, others)

  _ = exec.stop(server, :kill, 0s)
  server = start()
  expect_marks(root, marked: a, unmarked: b)
  insist(exec.stop(server, :term, 10s) is :exited(0), "the server stops cleanly")
}
