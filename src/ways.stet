// The links that a path from one origin may use, and the cycles among them.
must only panic explicitly

import graph { Graph }
import ./call_graph { CallGraph, Link }
import ./dominance { Dominance }
import ./tracks { Track, leads, reaches }

// Nodes that share a cycle have the same rank, and no way leads to a lower one.
pub type Ways {
  pub readonly origin: Size,
  pub readonly ranks: List<u32>,  // by node
  grouped: Grouped,
}
  claim @origin < @ranks.size and @grouped.starts.size == @ranks.size + 1
  claim every node in 0..@ranks.size { rises_into(@grouped, @ranks, node) }

// Links, grouped by the node that they lead to.
type Grouped { links: List<Link>, starts: List<Size> }
  claim every node in 0..@starts.size - 1 { @starts[node] <= @starts[node + 1] <= @links.size }

fn Grouped.into(self, node: Size) -> [Link] {
  require node < @starts.size - 1

  @links[@starts[node]..@starts[node + 1]]
}

spec fn rises_into(grouped: Grouped, ranks: [u32], node: Int) -> Bool {
  0 <= node < min(ranks.size, grouped.starts.size - 1) and every link in grouped.into(node) {
    link.from < ranks.size and ranks[link.from] <= ranks[node]
  }
}

pub fn Ways.new(calls: CallGraph, origin: Size) -> Ways {
  require origin < calls.node_count()
  claim result.origin == origin and result.are_complete(calls) and result.are_reached(calls)

  dominance = Dominance(calls, origin)
  grouped = usable_links(calls, dominance)
  prove every node, links in calls.links_into {
    grouped.into(node) == links.filter(link => grouped.into(node).has(link))
  } by {
    filter_same(
      links,
      link => dominance.keeps(link.from, node),
      link => grouped.into(node).has(link),
    )
  }

  backward = Graph.filled_by(calls.node_count(), (edges, node) => {
    for link in grouped.into(node) { edges.add(link.from) }
  })

  // The graph library's components aren't proved, so their order is checked.
  ranks = backward.strongly_connected_components().labels
  for to in 0..ranks.size {
    invariant every node in 0..to { rises_into(grouped, ranks, node) }

    if grouped.into(to).any(link => link.from >= ranks.size or ranks[link.from] > ranks[to]) {
      panic("a component comes after those that lead to it")
    }
  }

  Ways { origin, ranks, grouped }
}

fn usable_links(calls: CallGraph, dominance: Dominance) -> Grouped {
  claim result.starts.size == calls.links_into.size + 1
  claim every node, all in calls.links_into {
    result.into(node) == all.filter(link => dominance.keeps(link.from, node))
  }

  var links = List<Link>(), starts: List<Size> = [0]
  for to, all in calls.links_into {
    invariant starts.size == to + 1 and starts[to] == links.size

    spec before = links
    for at, link in all {
      invariant links == before + all[..at].filter(it => dominance.keeps(it.from, to))

      if dominance.is_usable(link.from, to) { links.push(link) }
    }

    starts.push(links.size)
  }

  Grouped { links, starts }
}

pub fn Ways.into(self, node: Size) -> [Link] {
  require node < @ranks.size
  claim every link in result {
    link.from < @ranks.size and @ranks[link.from] <= @ranks[node]
  }

  @grouped.into(node)
}

// Whether the last link of every track from the origin is one of the ways into its end.
pub spec fn Ways.are_complete(self, calls: CallGraph) -> Bool {
  @ranks.size == calls.links_into.size and every track: Track {
    every end in 0..@ranks.size {
      if leads(calls, @origin, track, end) and track is :step(link, _) { @into(end).has(link) }
    }
  }
}

// Whether the ways are some of the graph's links, and the origin reaches the start of each.
pub spec fn Ways.are_reached(self, calls: CallGraph) -> Bool {
  @ranks.size == calls.links_into.size and every node, links in calls.links_into {
    (every link in @into(node) { reaches(calls, @origin, link.from) })
      and @into(node) == links.filter(link => @into(node).has(link))
  }
}
