import ./facts { max_delay_ms }
import ./model { edge }

// Checks the path as a way from a, which failed at 100, to c.
fn check_to_c(path: [Size], at_ms: Int, tolerance_ms: Int = 0) -> Totals? {
  edges = [
    edge("a", "b", 10, 20),
    edge("b", "c", 1, 2),
    edge("b", "a", 0, 0),
    edge("c", "b", 0, 0),
    edge("a", "c", 11, 22),
  ]

  check(
    edges,
    path,
    Anomaly { service: "a", at_ms: 100 },
    Anomaly { service: "c", at_ms },
    tolerance_ms,
  )
}

test "both bounds are included" {
  expect check_to_c([0, 1], each(111, 122)) == Totals { least_ms: 11, greatest_ms: 22 }
  expect check_to_c([0, 1], each(89, 110, 123)) is none
}

test "a tolerance widens both bounds once, and leaves the totals as they are" {
  expect check_to_c([0, 1], each(108, 125), tolerance_ms: 3)
    == Totals { least_ms: 11, greatest_ms: 22 }
  expect check_to_c([0, 1], each(107, 126), tolerance_ms: 3) is none
}

test "no tolerance explains a failure that came before the origin's" {
  expect check_to_c([0, 1], 99, tolerance_ms: 3_600_000) is none
}

test "a path has to lead from the origin to the failure, by edges that exist" {
  expect check_to_c([], 100) is none
  expect check_to_c([0], 115) is none
  expect check_to_c([1], 101) is none
  expect check_to_c([0, 4], 130) is none
  expect check_to_c([0, 5], 115) is none
}

test "a path can't visit a service twice" {
  expect check_to_c([0, 2, 4], 130) is none
  expect check_to_c([0, 1, 3, 1], 115) is none
}

test "the longest path of the slowest edges is summed exactly" {
  edges = List.filled_by(max_edges, i => edge("{i}", "{i + 1}", max_delay_ms - 1, max_delay_ms))
  path = List.filled_by(max_edges, i => Size(i))
  origin = Anomaly { service: "0", at_ms: 0 }
  failure = Anomaly { service: "50000", at_ms: 129_600_000_000_000 }
  expect check(edges, path, origin, failure, tolerance_ms: 0)
    == Totals { least_ms: 129_599_999_950_000, greatest_ms: 129_600_000_000_000 }
}
