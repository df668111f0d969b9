// Has an agent fill the built server's memory with reports, which stay within every quota.
// Then it recovers in the way that README.md describes.
import error
import exec
import json
import tasks
import ./support/built_server { Caller, insist, log_in, most_anomalies, password, start }

fn start_small() -> exec.Child {
  start([
    exec.Variable { name: "STET_MEMORY", value: "32M" },
    exec.Variable { name: "STET_CORES", value: "1" },
  ])
}

// Revokes the agent's key, and deletes each incident but one.
fn clean_up(root: Caller, kept: Str) {
  key = root.call("GET", "/agents").at("agents").item(0).at("id").text()
  _ = root.call("DELETE", "/agents/{key}")
  loop {
    page = root.call("GET", "/incidents")
    ids = page.at("incidents").items().map(it => it.at("id").text()).filter(id => id != kept)
    if ids.is_empty() { return }
    for id in ids { _ = root.call("DELETE", "/incidents/{id}") }
  }
}

fn main() {
  var server = start_small()
  root = log_in("root")
  person = json.object().put("name", "ann").put("password", password).put("role", "responder")
  _ = root.call("POST", "/people", person.finish())
  (ann, agent) = (log_in("ann"), root.new_agent())
  full = agent.open_incident(most_anomalies())
  _ = tasks.map_index(16, _ => agent.fill_memory())

  for _ in 0..1_000 { _ = ann.open_incident() }

  agent.report(full, most_anomalies("extra")[0]) catch error.Error { code: "409", .. } {}

  // A list takes more memory than is left, so this reads it after a restart with no limit.
  _ = exec.stop(server, :kill, 0s)
  server = start()
  list = ann.call("GET", "/incidents/{full}/origins")
  insist(list.at("reports_refused").bool(), "a full incident is still marked")

  clean_up(log_in("root"), kept: full)
  _ = exec.stop(server, :term, 10s)
  server = start_small()
  _ = log_in("root").new_agent().open_incident(most_anomalies())
  again = log_in("ann").call("GET", "/incidents/{full}/origins")
  insist(again.at("origins").items().count() == 1_000, "lists work again at the old limit")
  insist(exec.stop(server, :term, 10s) is :exited(0), "the server stops cleanly")
}
