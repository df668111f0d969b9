import random
import ./facts { Edge }
import ./model { all_sums, allows, edge, random_edges, services }

fn windows_at(edges: [Edge], to: Str, max_windows: Size) -> List<(Int, Int)> {
  calls = CallGraph(copy edges)
  (some(origin), some(node)) = (calls.node_of("a"), calls.node_of(to)) else return []
  Arrivals(calls, origin, max_windows).at(node).map(it => (Int(it.first_ms), Int(it.last_ms)))
}

test "the windows cover every path, and begin with the quickest" (seed: u64) {
  var rng = random.new(seed)
  (edges, max_windows) = (random_edges(edit rng), 1 + rng.below(4))
  for to in services[1..] {
    (sums, windows) = (all_sums(edges, "a", to), windows_at(edges, to, max_windows))
    expect windows.first()?.0 == sums.min()?.0
    for delay_ms in 0..70 {
      expect allows(windows, delay_ms) or not allows(sums, delay_ms)
    }
  }
}

test "the windows keep the gap between a quick path and a slow one" {
  edges = [edge("a", "b", 1, 2), edge("b", "c", 1, 2), edge("a", "c", 10, 20)]
  expect windows_at(edges, "c", 8) == [(2, 4), (10, 20)]
}

test "a callback doesn't widen the windows" {
  edges = [edge("a", "b", 1, 2), edge("b", "c", 1, 2), edge("c", "b", 50, 60)]
  expect windows_at(edges, "c", 8) == [(2, 4)]
}
