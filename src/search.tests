import random
import ./facts { Anomaly, Edge }
import ./model { all_sums, allows, edge, random_edges, services }
import ./paths

fn around(delay_ms: Int, tolerance_ms: Int) -> Window {
  Window { first_ms: max(delay_ms - tolerance_ms, 0), last_ms: delay_ms + tolerance_ms }
}

fn search(
  edges: [Edge],
  to: Str,
  delay_ms: Int,
  max_windows: Size,
  steps: u32,
  tolerance_ms: Int = 0,
) -> Outcome {
  calls = CallGraph(copy edges)
  (some(origin), some(target)) = (calls.node_of("a"), calls.node_of(to)) else return :impossible
  var budget = Budget { own: 0, spare: steps }
  wanted = around(delay_ms, tolerance_ms)
  find_path(calls, Arrivals(calls, origin, max_windows), target, wanted, edit budget)
}

test "a path is found exactly when the model has one" (seed: u64) {
  var rng = random.new(seed)
  (edges, max_windows) = (random_edges(edit rng), 1 + rng.below(4))
  to = services[1 + rng.below(6)]
  sums = all_sums(edges, "a", to)
  for tolerance_ms in model.tolerances(edit rng) {
    for at_ms in 1..50 {
      match search(edges, to, at_ms, max_windows, 1_000_000, tolerance_ms) {
        :found(path) => {
          (origin, failure) = (Anomaly { service: "a", at_ms: 0 }, Anomaly { service: to, at_ms })
          expect allows(sums, at_ms, tolerance_ms)
            and paths.check(edges, path, origin, failure, tolerance_ms) is not none
        }
        :impossible => expect not allows(sums, at_ms, tolerance_ms)
        :gave_up => expect false
      }
    }
  }
}

// From a to "40", where each rung can be crossed in 2 ms or in 4. That's 2^40 paths.
fn ladder() -> List<Edge> {
  var edges: List<Edge> = [edge("a", "0", 0, 0)]
  for i in 0..40 {
    edges.push(edge("{i}", "{i + 1}", 2, 2))
    edges.push(edge("{i}", "detour {i}", 2, 2))
    edges.push(edge("detour {i}", "{i + 1}", 2, 2))
  }

  edges
}

test "a dead end isn't searched twice" {
  expect search(ladder(), "40", 120, max_windows: 1, steps: 100_000) is :found(_)
  expect search(ladder(), "40", 121, max_windows: 1, steps: 100_000) is :impossible
}

test "a search that runs out of steps says so" {
  expect search(ladder(), "40", each(120, 121), max_windows: 1, steps: 100) is :gave_up
}

test "a search spends its own steps first, and never more than it may" {
  calls = CallGraph(ladder())
  (some(origin), some(target)) = (calls.node_of("a"), calls.node_of("40")) else panic("no ladder")
  var budget = Budget { own: 10, spare: 32 * 11 }
  expect find_path(calls, Arrivals(calls, origin, 1), target, around(120, 0), edit budget)
    is :gave_up
  expect budget.own == 0 and 32 * 11 - 11 <= budget.spare < 32 * 11
}
