// What it means for a path to explain a failure. A path is a list of positions in a list of edges.
// The search only proposes paths, and `check` decides.
must only panic explicitly

import ./facts { Anomaly, Edge, Service, Tolerance, UnixMs, max_edges }

// A path's summed delays.
pub data Totals { least_ms: Int, greatest_ms: Int }

// Whether a path with these sums allows the delay. No tolerance lets a failure spread back in time.
pub spec fn fits(least_ms: Int, greatest_ms: Int, delay_ms: Int, tolerance_ms: Int) -> Bool {
  delay_ms >= 0 and least_ms - tolerance_ms <= delay_ms <= greatest_ms + tolerance_ms
}

pub fn Totals.allow(self, from_ms: UnixMs, to_ms: UnixMs, tolerance_ms: Tolerance) -> Bool {
  claim result == fits(@least_ms, @greatest_ms, to_ms - from_ms, tolerance_ms)

  delay_ms = to_ms - from_ms
  delay_ms >= 0 and @least_ms <= delay_ms + tolerance_ms and delay_ms - tolerance_ms <= @greatest_ms
}

// Whether each edge begins where the one before it ended, and no service is visited twice.
pub spec fn is_route(edges: [Edge], path: [Size], from: Str) -> Bool {
  path.size <= edges.size
    and every id in path { id < edges.size and edges[id].to != from }
    and every i in 0..path.size { edges[path[i]].from == end_of(edges, path[..i], from) }
    and every i in 0..path.size {
      every j in 0..i { edges[path[j]].to != edges[path[i]].to }
    }
}

pub spec fn end_of(edges: [Edge], path: [Size], from: Str) -> Str {
  if path.last() is some(id) and edges.get(id) is some(edge) { edge.to } else { from }
}

pub spec fn least_sum(edges: [Edge], path: [Size]) -> Int {
  path.sum(id => edges.get(id)?.least_ms else 0)
}

pub spec fn greatest_sum(edges: [Edge], path: [Size]) -> Int {
  path.sum(id => edges.get(id)?.greatest_ms else 0)
}

pub spec fn explains(
  edges: [Edge],
  path: [Size],
  origin: Anomaly,
  failure: Anomaly,
  tolerance_ms: Int,
) -> Bool {
  is_route(edges, path, origin.service)
    and end_of(edges, path, origin.service) == failure.service
    and fits(
      least_sum(edges, path),
      greatest_sum(edges, path),
      failure.at_ms - origin.at_ms,
      tolerance_ms,
    )
}

pub spec fn is_explained(
  edges: [Edge],
  origin: Anomaly,
  failure: Anomaly,
  tolerance_ms: Int,
) -> Bool {
  any path: List<Size> { explains(edges, path, origin, failure, tolerance_ms) }
}

// Whether a path explains another service's failure, and so does every other path that leads there.
pub spec fn is_plainly_explained(
  edges: [Edge],
  origin: Anomaly,
  failure: Anomaly,
  tolerance_ms: Int,
) -> Bool {
  failure.service != origin.service
    and is_explained(edges, origin, failure, tolerance_ms)
    and every path: List<Size> {
      if is_route(edges, path, origin.service)
          and end_of(edges, path, origin.service) == failure.service {
        explains(edges, path, origin, failure, tolerance_ms)
      }
    }
}

// Returns the path's totals if it explains the failure, and otherwise none.
pub fn check(
  edges: [Edge],
  path: [Size],
  origin: Anomaly,
  failure: Anomaly,
  tolerance_ms: Tolerance,
) -> Totals? {
  require edges.size <= max_edges
  claim (result is not none) == explains(edges, path, origin, failure, tolerance_ms)
  claim if result is some(totals) {
    totals.least_ms == least_sum(edges, path) and totals.greatest_ms == greatest_sum(edges, path)
  }

  // No sum overflows, or loses digits in a client that reads numbers as floats.
  claim never panics
  claim if result is some(totals) { 0 <= totals.least_ms <= totals.greatest_ms < 1 << 53 }

  // Nothing is blamed for what happened before it.
  claim if result is not none { origin.at_ms <= failure.at_ms }

  if path.size > edges.size { return none }
  var least_ms = 0, greatest_ms = 0, here: Str = origin.service, visited = Set<Text>()
  for at, id in path {
    // These say that the totals are those of the edges so far.
    invariant least_ms == least_sum(edges, path[..at])
    invariant greatest_ms == greatest_sum(edges, path[..at])
    invariant every service in visited {
      any i in 0..at { edges[path[i]].to == service }
    }

    edge = try edges.get(id)
    if edge.from != here or edge.to == origin.service or not visited.add(edge.to) { return none }
    here = edge.to
    least_ms += edge.least_ms
    greatest_ms += edge.greatest_ms
  }

  totals = Totals { least_ms, greatest_ms }
  is_in_time = totals.allow(origin.at_ms, failure.at_ms, tolerance_ms)
  if here == failure.service and is_in_time { totals } else { none }
}

// Stands for a path that explains a failure, since 1,000 long paths would be too much to keep.
pub data Witness { totals: Totals, source: Source }

// Where to find a witness's path again.
pub type Source =
  | tree                 // It's the one that path_tree tries.
  | search_for(Anomaly)  // It's the first part of the one that a search for this failure finds.

// Whether a path with these totals explains the failure.
pub spec fn Totals.are_witnessed(
  self,
  edges: [Edge],
  origin: Anomaly,
  failure: Anomaly,
  tolerance_ms: Int,
) -> Bool {
  any path: List<Size> {
    explains(edges, path, origin, failure, tolerance_ms)
      and least_sum(edges, path) == @least_ms
      and greatest_sum(edges, path) == @greatest_ms
  }
}

pub spec fn are_witnesses(
  edges: [Edge],
  origin: Anomaly,
  explained: Map<Anomaly, Witness>,
  tolerance_ms: Int,
) -> Bool {
  every failure, witness in explained {
    witness.totals.are_witnessed(edges, origin, failure, tolerance_ms)
  }
}

// Adds each failure that's explained by some first part of the path that was found for `toward`,
// which has passed `check`.
pub fn add_explained(
  edges: [Edge],
  path: [Size],
  origin: Anomaly,
  toward: Anomaly,
  failed_at: Map<Service, UnixMs>,
  tolerance_ms: Tolerance,
  edit explained: Map<Anomaly, Witness>,
) {
  require edges.size <= max_edges
  proved require is_route(edges, path, origin.service)
  proved require are_witnesses(edges, origin, explained, tolerance_ms)
  claim every failure, _ in old explained { explained.has(failure) }
  claim are_witnesses(edges, origin, explained, tolerance_ms)

  var least_ms = 0, greatest_ms = 0
  for at, id in path {
    // These say that the totals are those of the edges so far.
    invariant least_ms == least_sum(edges, path[..at])
    invariant greatest_ms == greatest_sum(edges, path[..at])

    edge = edges[id]
    least_ms += edge.least_ms
    greatest_ms += edge.greatest_ms
    totals = Totals { least_ms, greatest_ms }
    if failed_at.get(edge.to) is some(at_ms) and totals.allow(origin.at_ms, at_ms, tolerance_ms) {
      failure = Anomaly { service: edge.to, at_ms }

      // The edges so far are a path of their own, which explains this failure.
      proof first_part_is_route(edges, path, origin.service, at + 1)
      explained[failure] = Witness { totals, source: :search_for(toward) }
    }
  }
}

pub proof fn first_part_is_route(edges: [Edge], path: [Size], from: Str, size: Int) {
  require is_route(edges, path, from), 0 <= size <= path.size
  claim is_route(edges, path[..size], from)
}
