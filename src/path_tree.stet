// Tries one path from an origin to each service, in a single pass over the graph. Where delays are
// loose or paths are few, that explains most failures, and leaves the search's steps for the rest.
must only panic explicitly

part proofs/path_tree

import ./call_graph { CallGraph, Link, link_is_real }
import ./facts { Anomaly, Edge, Tolerance, max_delay_ms }
import ./paths {
  Totals, Witness, are_witnesses, end_of, greatest_sum, is_explained, is_plainly_explained,
  is_route, least_sum,
}
import ./tracks { Track, leads }

// Returns the failures whose delays those paths allow.
pub fn explained_by(
  calls: CallGraph,
  origin: Anomaly,
  anomalies: [Anomaly],
  tolerance_ms: Tolerance,
) -> Map<Anomaly, Witness> {
  claim are_witnesses(calls.edges, origin, result, tolerance_ms)
  claim every failure in anomalies {
    if failure.at_ms > origin.at_ms
        and is_plainly_explained(calls.edges, origin, failure, tolerance_ms) {
      result.has(failure)
    }
  }

  var explained = Map<Anomaly, Witness>()
  root = calls.node_of(origin.service) else {
    proof needs_an_edge(calls, origin)
    return explained
  }

  (tree, _) = tree_from(calls, origin.service, root)
  for failure in anomalies {
    if fitting_totals(calls, tree, origin, failure, tolerance_ms) is some(totals) {
      explained[failure] = Witness { totals, source: :tree }
    }
  }

  explained
}

// Returns the path that `explained_by` tries between two services, or none if no path leads there.
pub fn path_between(calls: CallGraph, from: Str, to: Str) -> List<Size>? {
  root = try calls.node_of(from)
  (_, last_links) = tree_from(calls, from, root)
  var node = try calls.node_of(to), path = List<Size>()
  while node != root {
    link = try try last_links.get(node)
    path.push(link.edge)
    node = link.from
  }

  path.reversed()
}

fn fitting_totals(
  calls: CallGraph,
  tree: [Totals?],
  origin: Anomaly,
  failure: Anomaly,
  tolerance_ms: Tolerance,
) -> Totals? {
  proved require spans(calls, origin.service, tree)
  claim if result is some(it) { it.are_witnessed(calls.edges, origin, failure, tolerance_ms) }
  claim if is_plainly_explained(calls.edges, origin, failure, tolerance_ms) { result is not none }

  proof has_each_end(calls, origin, failure, tree, tolerance_ms)
  totals = try tree[try calls.node_of(failure.service)]
  if totals.allow(origin.at_ms, failure.at_ms, tolerance_ms) { totals } else { none }
}

// Returns the totals and the last link of one path to each node, or none if there's no path.
fn tree_from(calls: CallGraph, service: Str, root: Size) -> (List<Totals?>, List<Link?>) {
  require root < calls.node_count()
  proved require calls.nodes.get(service) == root
  claim spans(calls, service, result.0)

  var tree = List<Totals?>.filled(calls.node_count(), none)
  var last_links = List<Link?>.filled(calls.node_count(), none)
  tree[root] = Totals { least_ms: 0, greatest_ms: 0 }
  spec var routes = range_list(0, tree.size).map(_ => List<Size>())

  // Each node extends the quickest path that's known so far, which can't have passed it yet.
  for node in calls.forward.graph.reachable([root]) {
    invariant tree[root] is not none and is_tree(calls, service, tree, routes)

    if tree[node] is not none { continue }
    (link, totals) = quickest_into(calls.links_into[node], tree) else continue
    proof grows(calls, service, tree, routes, link, node, totals)
    spec routes[node] = routes[link.from] + [Size(link.edge)]
    tree[node] = totals
    last_links[node] = link
  }

  for to, links in calls.links_into {
    if tree[to] is none and links.any(link => tree[link.from] is not none) {
      panic("each node that's reached has a path")
    }
  }

  (tree, last_links)
}

// Returns the link that makes the quickest path, and that path's totals.
fn quickest_into(links: [Link], tree: [Totals?]) -> (Link, Totals)? {
  proved require every link in links { link.from < tree.size }
  proved require every totals in tree {
    if totals is some(it) { 0 <= it.least_ms <= it.greatest_ms < 1 << 53 }
  }

  claim if result is some((link, totals)) { links.has(link) and extends(tree, link, totals) }

  var quickest: (Link, Totals)? = none
  for link in links {
    before = tree[link.from] else continue
    least_ms = before.least_ms + link.least_ms
    if quickest is some((_, known)) and known.least_ms <= least_ms { continue }
    quickest = (link, Totals { least_ms, greatest_ms: before.greatest_ms + link.greatest_ms })
  }

  quickest
}
