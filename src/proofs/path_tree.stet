// Why each of the tree's totals is that of a path.
part of path_tree

spec fn is_path_to(calls: CallGraph, from: Str, node: Int, path: [Size], totals: Totals) -> Bool {
  is_route(calls.edges, path, from)
    and calls.nodes.get(end_of(calls.edges, path, from)) is some(end)
    and end == node
    and totals.least_ms == least_sum(calls.edges, path)
    and totals.greatest_ms == greatest_sum(calls.edges, path)
}

// Whether the tree has the totals of a path to each node that the service reaches.
spec fn spans(calls: CallGraph, from: Str, tree: [Totals?]) -> Bool {
  tree.size == calls.links_into.size
    and calls.nodes.get(from) is some(root)
    and has_node(tree, root)
    and is_closed(calls, tree)
    and every node, totals in tree {
      if totals is some(it) {
        any path: List<Size> { is_path_to(calls, from, node, path, it) }
      }
    }
}

spec fn has_node(tree: [Totals?], node: Int) -> Bool { tree.get(node) is some(some(_)) }

// Whether each node in the tree has a route, which stays inside the tree.
spec fn is_tree(calls: CallGraph, from: Str, tree: [Totals?], routes: [List<Size>]) -> Bool {
  tree.size == calls.links_into.size and routes.size == tree.size and every node, totals in tree {
    if totals is some(it) {
      is_path_to(calls, from, node, routes[node], it)
        and 0 <= it.least_ms <= it.greatest_ms <= routes[node].size * max_delay_ms
        and stays_in(calls, tree, routes[node])
    }
  }
}

spec fn stays_in(calls: CallGraph, tree: [Totals?], path: [Size]) -> Bool {
  every id in path {
    calls.edges.get(id) is some(edge)
      and calls.nodes.get(edge.to) is some(node)
      and has_node(tree, node)
  }
}

spec fn extends(tree: [Totals?], link: Link, totals: Totals) -> Bool {
  tree.get(link.from) is some(some(before))
    and totals.least_ms == before.least_ms + link.least_ms
    and totals.greatest_ms == before.greatest_ms + link.greatest_ms
}

// Whether no link leads out of the tree.
spec fn is_closed(calls: CallGraph, tree: [Totals?]) -> Bool {
  every to, links in calls.links_into {
    has_node(tree, to) or every link in links { not has_node(tree, link.from) }
  }
}

proof fn grows(
  calls: CallGraph,
  from: Str,
  tree: [Totals?],
  routes: [List<Size>],
  link: Link,
  node: Size,
  totals: Totals,
) {
  require is_tree(calls, from, tree, routes), extends(tree, link, totals)
  require calls.nodes.get(from) is some(root) and has_node(tree, root)
  require node < tree.size, not has_node(tree, node), calls.links_into[node].has(link)
  claim is_path_to(calls, from, node, routes[link.from] + [Size(link.edge)], totals)
  claim link.greatest_ms <= max_delay_ms

  prove link_is_real(calls.edges, calls.nodes, link, node)

  one_more_edge(calls.edges, routes[link.from], from, link.edge)
}

proof fn one_more_edge(edges: [Edge], path: [Size], from: Str, id: Size) {
  require is_route(edges, path, from), id < edges.size
  require edges[id].from == end_of(edges, path, from), edges[id].to != from
  require every it in path { edges[it].to != edges[id].to }
  claim is_route(edges, path + [id], from)

  pigeonhole_in_range(path + [id], it => it, 0, edges.size)
}

proof fn needs_an_edge(calls: CallGraph, origin: Anomaly) {
  require not calls.nodes.has(origin.service)
  claim every path: List<Size> {
    if is_route(calls.edges, path, origin.service) { path.size == 0 }
  } by {
    if is_route(calls.edges, path, origin.service) and path.size > 0 {
      prove calls.edges[path[0]].from == origin.service and calls.nodes.has(origin.service)
    }
  }
}

proof fn has_each_end(
  calls: CallGraph,
  origin: Anomaly,
  failure: Anomaly,
  tree: [Totals?],
  tolerance_ms: Int,
) {
  require spans(calls, origin.service, tree)
  claim every path: List<Size> {
    if paths.explains(calls.edges, path, origin, failure, tolerance_ms) {
      calls.nodes.get(failure.service) is some(end) and has_node(tree, end)
    }
  } by {
    if paths.explains(calls.edges, path, origin, failure, tolerance_ms)
        and calls.nodes.get(origin.service) is some(root) {
      tracks.path_has_track(calls, path, origin.service, root)
      if calls.nodes.get(failure.service) is some(end) {
        track_stays_in(calls, tree, root, tracks.track_of(calls, path), end)
      }
    }
  }
}

proof fn track_stays_in(calls: CallGraph, tree: [Totals?], root: Int, track: Track, end: Int) {
  require has_node(tree, root), is_closed(calls, tree), leads(calls, root, track, end)
  claim has_node(tree, end)

  if track is :step(link, before) { track_stays_in(calls, tree, root, before, link.from) }
}
