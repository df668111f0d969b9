import ./model { edge }

test "a list with an undecided candidate isn't complete" {
  anomalies = [Anomaly { service: "db", at_ms: 0 }, Anomaly { service: "api", at_ms: 1 }]
  list = origin_list([edge("db", "api", 1, 2)], anomalies, Effort { search_steps: 0 })
  expect not list.is_complete and list.ruled_out.is_empty()
  expect list.undecided.map(it => it.service) == ["db"]
  expect list.origins.map(it => it.service) == ["api"]
}
