// Has an agent fill the built server's memory with reports, which stay within every quota.
// Then it recovers in the way that README.md describes.
import error
import exec
import json
import tasks
import ./support/built_server { Caller, insist, log_in, password, start }

fn open_incident(caller: Caller) -> Text {
  caller.call("POST", "/incidents", `{"title":"Outage"}`).at("id").text()
}

fn report(agent: Caller, id: Str, service: Int) {
  anomaly = json.object().put("service", "{service}".pad_end(200, 'x')).put("at_ms", 0)
  _ = agent.call("POST", "/incidents/{id}/anomalies", anomaly.finish())
}

// Returns the new incident's id.
fn fill_incident(agent: Caller) -> Text {
  id = open_incident(agent)
  for service in 0..1_000 { report(agent, id, service) }
  id
}

fn fill_memory(agent: Caller) {
  for _ in 0..100 {
    _ = fill_incident(agent) catch error.Error { code: "507", .. } { return }
  }

  panic("the memory never filled")
}

fn start_small() -> exec.Child {
  start([
    exec.Variable { name: "STET_MEMORY", value: "32M" },
    exec.Variable { name: "STET_CORES", value: "1" },
  ])
}

// Revokes the agent's key, and deletes each incident but one.
fn clean_up(root: Caller, kept: Str) {
  key = root.call("GET", "/agents").at("agents").item(0).at("id").text()
  _ = root.call("DELETE", "/agents/{key}")
  loop {
    page = root.call("GET", "/incidents")
    ids = page.at("incidents").items().map(it => it.at("id").text()).filter(id => id != kept)
    if ids.is_empty() { return }
    for id in ids { _ = root.call("DELETE", "/incidents/{id}") }
  }
}

fn main() {
  var server = start_small()
  root = log_in("root")
  person = json.object().put("name", "ann").put("password", password).put("role", "responder")
  _ = root.call("POST", "/people", person.finish())
  (ann, agent) = (log_in("ann"), root.new_agent())
  full = fill_incident(agent)
  _ = tasks.map_index(16, _ => fill_memory(agent))

  for _ in 0..1_000 { _ = open_incident(ann) }

  report(agent, full, 1_000) catch error.Error { code: "409", .. } {}

  // A list takes more memory than is left, so this reads it after a restart with no limit.
  _ = exec.stop(server, :kill, 0s)
  server = start()
  list = ann.call("GET", "/incidents/{full}/origins")
  insist(list.at("reports_refused").bool(), "a full incident is still marked")

  clean_up(log_in("root"), kept: full)
  _ = exec.stop(server, :term, 10s)
  server = start_small()
  _ = fill_incident(log_in("root").new_agent())
  again = log_in("ann").call("GET", "/incidents/{full}/origins")
  insist(again.at("origins").items().count() == 1_000, "lists work again at the old limit")
  insist(exec.stop(server, :term, 10s) is :exited(0), "the server stops cleanly")
}
