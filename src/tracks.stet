// Paths, in the form that the proofs about the windows and the search use. A track is a path's
// links, last first, so that it can be taken apart in the order in which it's searched for.
import ./call_graph { CallGraph, Link, stands_for }
import ./paths { end_of, greatest_sum, is_route, least_sum }

pub spec type Track = start | step(Link, Track)

// Whether the track leads from `origin` to `end`, and visits no node twice.
pub spec fn leads(calls: CallGraph, origin: Int, track: Track, end: Int) -> Bool {
  0 <= end < calls.links_into.size and match track {
    :start => end == origin
    :step(link, before) => calls.links_into[end].has(link)
      and leads(calls, origin, before, link.from)
      and not passes(track, end)
  }
}

pub spec fn reaches(calls: CallGraph, origin: Int, node: Int) -> Bool {
  any track: Track { leads(calls, origin, track, node) }
}

// How hard a node is to search for. This counts the ways to walk back from it along links that the
// origin reaches, where a walk stops if it comes to a node that it has `taken` already.
pub spec fn walks_back(calls: CallGraph, origin: Int, node: Size, taken: [Size]) -> Int {
  claim result >= 0

  walks_along(calls, origin, calls.links_into.get(node) else [], taken)
}

// The same, for the walks that begin with one of these links.
pub spec fn walks_along(calls: CallGraph, origin: Int, links: [Link], taken: [Size]) -> Int {
  claim result >= 0
  decreases (max(calls.links_into.size + 1 - taken.size, 0), links.size)

  if taken.size > calls.links_into.size { return 0 }  // There aren't that many nodes to take.
  link = links.last() else return 0
  others = walks_along(calls, origin, links[..links.size - 1], taken)
  if not reaches(calls, origin, link.from) { return others }
  if taken.has(link.from) { return others + 1 }
  onward = calls.links_into.get(link.from) else []
  others + 1 + walks_along(calls, origin, onward, taken + [Size(link.from)])
}

// Whether one of the track's links starts at the node.
pub spec fn passes(track: Track, node: Int) -> Bool {
  match track {
    :start => false
    :step(link, before) => link.from == node or passes(before, node)
  }
}

pub spec fn least(track: Track) -> Int {
  claim 0 <= result <= greatest(track)

  match track {
    :start => 0
    :step(link, before) => least(before) + link.least_ms
  }
}

pub spec fn greatest(track: Track) -> Int {
  match track {
    :start => 0
    :step(link, before) => greatest(before) + link.greatest_ms
  }
}

pub proof fn passes_its_origin(calls: CallGraph, origin: Int, track: Track, end: Int) {
  require leads(calls, origin, track, end)
  claim track is :start or passes(track, origin)

  if track is :step(link, before) { passes_its_origin(calls, origin, before, link.from) }
}

// The track that follows a path.
pub spec fn track_of(calls: CallGraph, path: [Size]) -> Track {
  id = path.last() else return :start
  link = link_of(calls, id) else return :start
  :step(link, track_of(calls, path[..path.size - 1]))
}

spec fn link_of(calls: CallGraph, id: Size) -> Link? {
  edge = try calls.edges.get(id)
  links = try calls.links_into.get(try calls.nodes.get(edge.to))
  links.get(try links.find_where(link => stands_for(calls.nodes, link, edge)))
}

// Every path has a track with the same sums, so whatever rules out every track rules out every
// path.
pub proof fn path_has_track(calls: CallGraph, path: [Size], from: Str, origin: Size) {
  require is_route(calls.edges, path, from), calls.nodes.get(from) == origin
  claim calls.nodes.get(end_of(calls.edges, path, from)) is some(end)
    and leads(calls, origin, track_of(calls, path), end)
  claim least(track_of(calls, path)) == least_sum(calls.edges, path)
  claim greatest(track_of(calls, path)) == greatest_sum(calls.edges, path)
  decreases path.size

  if path.last() is some(id) {
    before = path[..path.size - 1]
    edge = calls.edges[id]
    path_has_track(calls, before, from, origin)
    prove link_of(calls, id) is some(link) and stands_for(calls.nodes, link, edge)
    if calls.nodes.get(edge.to) is some(end) { passes_only_its_own(calls, path, edge.to, end) }
  }
}

proof fn passes_only_its_own(calls: CallGraph, path: [Size], service: Str, node: Size) {
  require calls.nodes.get(service) == node
  require every i in 0..path.size {
    calls.edges.get(path[i]) is some(edge) and edge.from != service
  }

  claim not passes(track_of(calls, path), node)
  decreases path.size

  if path.size > 0 {
    passes_only_its_own(calls, path[..path.size - 1], service, node)
  }
}
