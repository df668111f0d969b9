// Works out when one origin's failure could arrive at each service, in a single pass over the
// graph.
//
// The windows cover every delay that a path allows, so a delay outside them has no path. They may
// cover more, where there's a cycle or where gaps were filled in, so a delay inside them still
// needs a search.
must only panic explicitly

part proofs/arrivals

import graph { ShortestPaths }
import ./call_graph { CallGraph, Link, max_nodes }
import ./tracks { Track, greatest, leads, least, passes }
import ./ways { Ways }
import ./windows { Ms, Window, cover, enclose, end_by }

pub type Arrivals {
  pub readonly ways: Ways,
  pub readonly by_node: List<List<Window>>,
  distances: ShortestPaths?,  // none if no edge has a least delay of 0
} where by_node.size == ways.ranks.size

// Whether one of the windows encloses each track to the node.
pub spec fn covers(calls: CallGraph, origin: Int, node: Int, windows: [Window]) -> Bool {
  every track: Track {
    if leads(calls, origin, track, node) { enclose(windows, least(track), greatest(track)) }
  }
}

pub spec fn Arrivals.are_sound(self, calls: CallGraph) -> Bool {
  @ways.are_complete(calls)
    and @ways.are_reached(calls)
    and every node, windows in @by_node { covers(calls, @ways.origin, node, windows) }
}

// No window ends later than this, once `count` nodes have theirs. Each may add a link into its
// cycle, and a link inside it.
spec fn horizon_ms(count: Int) -> Int { count << 33 }

// Each service gets at most `max_windows`.
pub fn Arrivals.new(calls: CallGraph, origin: Size, max_windows: Size) -> Arrivals {
  require origin < calls.node_count(), max_windows >= 1
  claim result.ways.origin == origin and result.are_sound(calls)

  ways = Ways(calls, origin)
  order = by_rank(ways.ranks)
  var by_node = List.filled(order.size, List<Window>()), quickest_ms: List<Ms>? = none

  // This visits each component after all of those that lead to it.
  var done: Size = 0
  while done < order.size {
    invariant by_node.size == order.size and done <= order.size
    invariant done == 0
      or done == order.size
      or ways.ranks[order[done - 1]] < ways.ranks[order[done]]
    invariant every i in 0..done { covers(calls, origin, order[i], by_node[order[i]]) }
    invariant every windows in by_node { end_by(windows, horizon_ms(done)) }
    invariant if quickest_ms is some(known) { are_floors(calls, origin, known) }

    (node, rank) = (order[done], ways.ranks[order[done]])
    var end = done + 1
    while end < order.size and ways.ranks[order[end]] == rank { end += 1 }
    members = order[done..end]
    prove is_next(calls, ways, by_node, members, rank)

    if members.size > 1 {
      floors_ms = quickest_ms.take() else quickest(calls, ways)
      last_ms = latest_in_cycle(calls, ways, by_node, members, rank, proof_only(done))
      for at, member in members {
        invariant by_node.size == order.size
        invariant every i in 0..done + at { covers(calls, origin, order[i], by_node[order[i]]) }
        invariant every windows in by_node { end_by(windows, horizon_ms(end)) }

        first_ms = floors_ms[member]
        if first_ms > last_ms { panic("each member of a cycle is reached") }
        by_node[member] = [Window { first_ms, last_ms }]
      }

      quickest_ms = floors_ms
    } else {
      by_node[node] = node_windows(calls, ways, by_node, node, max_windows, proof_only(done))
    }

    done = end
  }

  Arrivals { ways, by_node, distances: distances_from(calls, origin) }
}

fn distances_from(calls: CallGraph, origin: Size) -> ShortestPaths? {
  require origin < calls.node_count()

  if not calls.least_ms.has(0) { return none }
  calls.forward.shortest_paths([origin], calls.least_ms.map(it => max(it, 1)))
}

// Returns every node, lowest rank first.
fn by_rank(ranks: [u32]) -> List<Size> {
  claim result.size == ranks.size and every node in result { node < ranks.size }
  claim every node in 0..ranks.size {
    any i in 0..result.size { result[i] == node }
  }

  claim every j in 0..result.size {
    every i in 0..j { ranks[result[i]] <= ranks[result[j]] }
  }

  var order = List.filled_by(ranks.size, node => Size(node))
  order.sort_by_int(node => ranks.get(node) else panic("each node has a rank"))
  order
}

// The delays with which the failure may arrive, in order. There are none if it can't. The first
// begins at exactly the least delay of the quickest path.
pub fn Arrivals.at(self, node: Size) -> [Window] {
  require node < @by_node.size

  @by_node[node]
}

// How far the node is from the origin, or none if it isn't reached. That's the least delay of the
// quickest path, but with each edge taking at least 1 ms, so that it always falls on the way back.
pub fn Arrivals.distance_ms(self, node: Size) -> Ms? {
  if @distances is some(paths) { return Ms.of(try paths.cost(node)) }
  @by_node.get(node)?.first()?.first_ms
}

// Returns the windows of a node that's on no cycle.
fn node_windows(
  calls: CallGraph,
  ways: Ways,
  by_node: [List<Window>],
  node: Size,
  max_windows: Size,
  done: ProofOnly<Size>,
) -> List<Window> {
  require node < by_node.size, by_node.size == ways.ranks.size, max_windows >= 1
  proved require is_next(calls, ways, by_node, [node], ways.ranks[node])
  proved require done <= max_nodes
    and every windows in by_node { end_by(windows, horizon_ms(done)) }
  claim covers(calls, ways.origin, node, result) and end_by(result, horizon_ms(done + 1))

  if node == ways.origin {
    prove every track: Track {
      if leads(calls, node, track, node) { track is :start }
    } by {
      tracks.passes_its_origin(calls, node, track, node)
    }

    return [Window { first_ms: 0, last_ms: 0 }]
  }

  var all = List<Window>()
  links = ways.into(node)
  for at, link in links {
    invariant end_by(all, horizon_ms(done + 1))
    invariant every i in 0..at { follow(all, by_node[links[i].from], links[i]) }

    windows = by_node[link.from]
    for next, window in windows {
      invariant follow(all, windows[..next], link)

      all.push(Window {
        first_ms: window.first_ms + link.least_ms,
        last_ms: window.last_ms + link.greatest_ms,
      })
    }
  }

  prove covers(calls, ways.origin, node, all)
  cover(all, max_windows)
}

// A path enters a component once, and visits each member at most once. So it can't take longer than
// the latest way in, plus each member's slowest link from another member.
fn latest_in_cycle(
  calls: CallGraph,
  ways: Ways,
  by_node: [List<Window>],
  members: [Size],
  rank: u32,
  done: ProofOnly<Size>,
) -> Ms {
  require by_node.size == ways.ranks.size, members.size >= 1
  proved require is_next(calls, ways, by_node, members, rank)
  proved require done + members.size <= max_nodes
  proved require every windows in by_node { end_by(windows, horizon_ms(done)) }
  claim result <= horizon_ms(done + members.size)
  claim every member in members {
    every track: Track {
      if leads(calls, ways.origin, track, member) { greatest(track) <= result }
    }
  }

  var entry_ms = 0, tour_ms = 0
  prove is_toured_in(calls, ways, members[..0], 0) by { nothing_is_toured(calls, ways) }
  for at, member in members {
    invariant 0 <= entry_ms <= horizon_ms(done) + (1 << 32) and 0 <= tour_ms <= at << 32
    invariant every i in 0..at {
      is_entered_by(ways, by_node, ways.into(members[i]), rank, entry_ms)
    }

    // No path spends longer than this on its links to the members so far.
    invariant is_toured_in(calls, ways, members[..at], tour_ms)

    var slowest_ms: u32 = 0
    links = ways.into(member)
    for next, link in links {
      invariant every i in 0..at {
        is_entered_by(ways, by_node, ways.into(members[i]), rank, entry_ms)
      }

      invariant every it in links[..next] {
        if ways.ranks[it.from] == rank { it.greatest_ms <= slowest_ms }
      }

      if ways.ranks[link.from] == rank {
        slowest_ms = max(slowest_ms, link.greatest_ms)
      } else if by_node[link.from].max_by(it => it.last_ms) is some(latest) {
        entry_ms = max(entry_ms, latest.last_ms + link.greatest_ms)
      }
    }

    proof tour_one_more(calls, ways, members[..at], member, tour_ms, slowest_ms)
    tour_ms += slowest_ms
  }

  prove every member in members {
    every track: Track {
      if leads(calls, ways.origin, track, member) { greatest(track) <= entry_ms + tour_ms }
    }
  } by {
    if leads(calls, ways.origin, track, member) {
      enters_once(calls, ways, by_node, members, rank, entry_ms, track, member)
    }
  }

  entry_ms + tour_ms
}

// Returns the least delay of the quickest path to each node, or 0 if there's none. The graph
// library works those out, and they're checked against each link.
fn quickest(calls: CallGraph, ways: Ways) -> List<Ms> {
  require ways.ranks.size == calls.node_count(), ways.origin < calls.node_count()
  proved require ways.are_complete(calls)
  claim are_floors(calls, ways.origin, result)

  paths = calls.forward.shortest_paths([ways.origin], calls.least_ms)
  floors_ms = List.filled_by(ways.ranks.size, node => {
    Ms.of(paths.cost(node) else 0) else panic("a path has at most 50,000 edges")
  })

  if floors_ms[ways.origin] != 0 { panic("the origin is reached at once") }
  for to, floor_ms in floors_ms {
    if ways.into(to).any(link => floors_ms[link.from] + link.least_ms < floor_ms) {
      panic("no link makes a quickest path quicker")
    }
  }

  prove are_floors(calls, ways.origin, floors_ms) by { floors_hold(calls, ways, floors_ms) }
  floors_ms
}
