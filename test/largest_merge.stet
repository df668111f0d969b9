// Merges incidents that are full, and have the longest names, through the built server.
import error
import exec
import json
import ./support/built_server { Caller, insist, log_in, most_anomalies, start }

// Returns the status.
fn merge(root: Caller, id: Str, from: Str) -> Int {
  body = json.object().put("from", from).finish()
  reply = root.send("POST", "/incidents/{id}/merge", body) catch error.Error { code: "409", .. } {
    return 409
  }

  reply.status
}

fn main() {
  var server = start()
  root = log_in("root")
  agent = root.new_agent()
  oldest = agent.open_incident(most_anomalies("a", at_ms: 2))
  older = agent.open_incident(most_anomalies("a", at_ms: 1))
  kept = agent.open_incident(most_anomalies("a", at_ms: 3))
  unrelated = agent.open_incident(most_anomalies("b", at_ms: 0))
  insist(merge(root, kept, unrelated) == 409, "2,000 services don't fit")
  insist(merge(root, oldest, older) == 204, "the same 1,000 services fit")
  insist(merge(root, kept, oldest) == 204, "reports can move again, into a newer incident")

  _ = exec.stop(server, :kill, 0s)
  server = start()
  insist(
    root.call("GET", "/incidents").at("incidents").items().count() == 2,
    "both duplicates are gone",
  )
  origins = root.call("GET", "/incidents/{kept}/origins")
  times = origins.at("origins").items().map(it => it.at("at_ms").int())
  insist(times == List.filled(1_000, 1), "each service has its earliest time")

  for seen in most_anomalies("a", at_ms: 1) {
    _ = root.call("POST", "/incidents/{kept}/set_aside", json.encode(seen))
  }

  newest = agent.open_incident(most_anomalies("a", at_ms: 4))
  insist(merge(root, kept, newest) == 204, "every false alarm can give way")
  later = root.call("GET", "/incidents/{kept}/origins")
    .at("origins")
    .items()
    .map(it => it.at("at_ms").int())
  insist(later == List.filled(1_000, 4), "each service has the time that counts")
  insist(exec.stop(server, :term, 10s) is :exited(0), "the server stops cleanly")
}
