// A slow, plain version of the spec's rule, and graphs to try it on. It calls none of the
// code that it checks.
import random
import ./facts { Anomaly, Edge, max_delay_ms }

pub fn edge(from: Str, to: Str, least_ms: Int, greatest_ms: Int) -> Edge {
  Edge { from, to, least_ms, greatest_ms }
}

pub fn failed(service: Str, at_ms: Int) -> Anomaly { Anomaly { service, at_ms } }

pub const services: List<Text> = ["a", "b", "c", "d", "e", "f", "g"]

// Graphs range from sparse to dense, and from exact delays to loose ones. A third have no cycles.
pub fn random_edges(edit rng: random.Rng) -> List<Edge> {
  (percent, looseness, has_cycles) = (10 + rng.below(50), 1 + rng.below(5), rng.below(3) > 0)
  var edges = List<Edge>()
  for from in services {
    for to in services {
      if from == to or (from > to and not has_cycles) or rng.below(100) >= percent { continue }
      least_ms = rng.below(8)
      edges.push(edge(from, to, least_ms, least_ms + rng.below(looseness)))
    }
  }

  edges
}

// Returns the summed least and greatest delays of every path between the two services.
pub fn all_sums(edges: [Edge], from: Str, to: Str) -> List<(Int, Int)> {
  sums_avoiding(edges, from, to, Set<Text>())
}

fn sums_avoiding(edges: [Edge], from: Str, to: Str, take seen: Set<Text>) -> List<(Int, Int)> {
  var sums = List<(Int, Int)>()
  if from == to { return [(0, 0)] }
  seen.add(from)
  for next in edges {
    if next.from != from or seen.has(next.to) { continue }
    for (least, greatest) in sums_avoiding(edges, next.to, to, seen) {
      sums.push((next.least_ms + least, next.greatest_ms + greatest))
    }
  }

  sums
}

pub fn allows(sums: [(Int, Int)], delay_ms: Int, tolerance_ms: Int = 0) -> Bool {
  sums.any(((least, greatest)) => least - tolerance_ms <= delay_ms <= greatest + tolerance_ms)
}

// Tests try each input with no tolerance, and with one that's on the scale of some of its delays.
pub fn tolerances(edit rng: random.Rng) -> [Int; 2] {
  [0, [1, 1 + rng.below(4), 1 + rng.below(30), 1 + rng.below(1_000), 3_600_000][rng.below(5)]]
}

// Most of these follow an edge from a service that has already failed, so that many candidates
// qualify or only just miss. They're earliest first, and some are tied.
pub fn random_anomalies(edit rng: random.Rng, edges: [Edge]) -> List<Anomaly> {
  var times = Map<Text, Int>()
  times["a"] = 0
  for _ in 0..rng.below(30) {
    next = rng.choice(edges) else break
    if times.get(next.from) is some(at_ms) and not times.has(next.to) {
      times[next.to] = at_ms + next.least_ms + rng.below(next.greatest_ms - next.least_ms + 1)
    }
  }

  for _ in 0..rng.below(3) { times[services[rng.below(services.size)]] = rng.below(25) }
  times.map((service, at_ms) => Anomaly { service, at_ms }).sorted_by(it => it.at_ms)
}

pub fn is_origin(
  edges: [Edge],
  anomalies: [Anomaly],
  origin: Anomaly,
  tolerance_ms: Int = 0,
) -> Bool {
  anomalies.filter(it => it.at_ms > origin.at_ms).all(later => {
    allows(all_sums(edges, origin.service, later.service), later.at_ms - origin.at_ms, tolerance_ms)
  })
}

// Each of these services leads to each other in exactly 2 ms, so no path has an odd delay.
pub fn knot() -> List<Edge> {
  var edges = List<Edge>()
  for from in 0..15 {
    for to in 0..15 {
      if from != to { edges.push(edge("k{from}", "k{to}", 2, 2)) }
    }
  }

  edges
}

// A tree of services below "0", and `extra` edges that go anywhere. Delays are on one of several
// scales, up to the longest that's allowed, and some are zero or exact.
pub fn wide_edges(edit rng: random.Rng, size: Int, extra: Int) -> List<Edge> {
  limit_ms = [3, 1_000, 3_600_000, max_delay_ms][rng.below(4)]
  var ends = Set<(Int, Int)>()
  for to in 1..size { ends.add((to - 1 - rng.below(min(to, 4)), to)) }
  for _ in 0..extra { ends.add((rng.below(size), rng.below(size))) }

  var edges = List<Edge>()
  for (from, to) in ends {
    greatest_ms = [0, limit_ms, rng.below(limit_ms), rng.below(limit_ms)][rng.below(4)]
    least_ms = greatest_ms - rng.below(1 + greatest_ms / [1, 10, max_delay_ms][rng.below(3)])
    if from != to { edges.push(edge("{from}", "{to}", least_ms, greatest_ms)) }
  }

  rng.shuffle(edit edges)
  edges
}

// Spreads a failure from "0", which therefore qualifies. Each edge takes its least or its greatest
// delay. It starts in 1970 or in 9900, and a third of the services go unreported.
pub fn spread(edit rng: random.Rng, edges: [Edge]) -> List<Anomaly> {
  var times = Map<Text, Int>()
  times["0"] = 1 + 250_000_000_000_000 * rng.below(2)
  for _ in 0..20 {
    for next in edges {
      if times.get(next.from) is some(at_ms) and not times.has(next.to) {
        times[next.to] = at_ms + if rng.below(2) == 0 { next.least_ms } else { next.greatest_ms }
      }
    }
  }

  times.retain((service, _) => service == "0" or rng.below(3) > 0)
  times.map((service, at_ms) => Anomaly { service, at_ms }).sorted_by(it => it.at_ms)
}
