import random
import ./model { all_sums, allows, edge, is_origin, random_anomalies, random_edges }

test "a list with an undecided candidate isn't complete" {
  anomalies = [Anomaly { service: "db", at_ms: 0 }, Anomaly { service: "api", at_ms: 1 }]
  list = origin_list([edge("db", "api", 1, 2)], anomalies, Effort { search_steps: 0 })
  expect not list.is_complete and list.ruled_out.is_empty()
  expect list.undecided.map(it => it.service) == ["db"]
  expect list.origins.map(it => it.service) == ["api"]

  unsure =
    explanation([edge("db", "api", 1, 2)], anomalies, anomalies[0], Effort { search_steps: 0 })
  expect unsure.standing is :undecided and unsure.failures[0].outcome is :undecided
}

test "the list, each explanation and each path agree with the model" (seed: u64) {
  var rng = random.new(seed)
  edges = random_edges(edit rng)
  anomalies = random_anomalies(edit rng, edges)
  expect origin_list(edges, anomalies, Effort {}).origins.map(it => it.anomaly())
    == anomalies.filter(it => is_origin(edges, anomalies, it))

  origin = rng.choice(anomalies) else panic("a has always failed")
  told = explanation(edges, anomalies, origin, Effort {})
  expect told.standing == if is_origin(edges, anomalies, origin) { :origin } else { :ruled_out }

  later = anomalies.filter(it => it.at_ms > origin.at_ms)
  expect told.failures.size == later.size
  for i, failure in later {
    Trail { failure: found, path } = trail(edges, origin, failure, Effort {})
    expect found == told.failures[i]
    if allows(all_sums(edges, origin.service, failure.service), failure.at_ms - origin.at_ms) {
      expect found.outcome is :explained and path.all(it => edges.has(it))
      expect path[0].from == origin.service and path.last()?.to == failure.service
      expect found.least_ms == path.sum(it => it.least_ms)
      expect found.greatest_ms == path.sum(it => it.greatest_ms)
    } else {
      expect found.outcome is not :explained and path.is_empty()
    }
  }
}
