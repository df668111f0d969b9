// The call graph in the form that searches use. Services are numbered as nodes, and an edge's
// number is its position in `edges`.
must only panic explicitly

import graph { Network }
import ./facts { Edge, max_edges }

pub const max_nodes = 2 * max_edges

// An edge, as it's seen from the node that it leads to.
pub data Link { edge: u32, from: u32, least_ms: u32, greatest_ms: u32 }
  where least_ms <= greatest_ms

pub type CallGraph {
  pub readonly edges: List<Edge>,
  pub readonly links_into: List<List<Link>>,  // by node
  pub readonly forward: Network,
  pub readonly least_ms: List<u32>,
  pub readonly nodes: Map<Text, Size>,
}
  where edges.size <= max_edges,
    links_into.size <= max_nodes,
    forward.graph.node_count == links_into.size,
    forward.edge_count == least_ms.size
  claim @nodes.size == @links_into.size and is_numbering(@nodes)
  claim every links in @links_into {
    every link in links { link.from < @links_into.size }
  }
  claim every edge in @edges { is_linked(@nodes, @links_into, edge) }
  claim every to, links in @links_into {
    every link in links { link_is_real(@edges, @nodes, link, to) }
  }

// Whether each service has a number of its own.
pub spec fn is_numbering(nodes: Map<Text, Size>) -> Bool {
  every _, node in nodes { node < nodes.size } and every a, node in nodes {
    every b, other in nodes {
      if node == other { a == b }
    }
  }
}

pub spec fn is_linked(nodes: Map<Text, Size>, links_into: [List<Link>], edge: Edge) -> Bool {
  nodes.get(edge.to) is some(to)
    and to < links_into.size
    and any link in links_into[to] { stands_for(nodes, link, edge) }
}

// Whether the link is the edge whose number it has, and that leads to this node.
pub spec fn link_is_real(edges: [Edge], nodes: Map<Text, Size>, link: Link, to: Int) -> Bool {
  edges.get(link.edge) is some(edge)
    and stands_for(nodes, link, edge)
    and nodes.get(edge.to) is some(end)
    and end == to
}

pub spec fn stands_for(nodes: Map<Text, Size>, link: Link, edge: Edge) -> Bool {
  nodes.get(edge.from) is some(from)
    and link.from == from
    and link.least_ms == edge.least_ms
    and link.greatest_ms == edge.greatest_ms
}

pub fn CallGraph.new(take edges: List<Edge>) -> CallGraph {
  require edges.size <= max_edges
  claim result.edges == old edges
  claim result.links_into.sum(links => links.size) == result.edges.size  // It has no other links.

  nodes = numbered(edges)
  var links_into = List.filled(nodes.size, List<Link>()), ends = List<(Int, Int)>()
  for id, edge in edges {
    invariant links_into.size == nodes.size and ends.size == id
    invariant every i in 0..id { is_linked(nodes, links_into, edges[i]) }
    invariant every links in links_into {
      every link in links { link.from < nodes.size }
    }

    invariant every node, links in links_into {
      every link in links { link_is_real(edges, nodes, link, node) }
    }

    (from, to) = (nodes[edge.from], nodes[edge.to])
    (least_ms, greatest_ms) = (u32(edge.least_ms), u32(edge.greatest_ms))
    links_into[to].push(Link { edge: u32(id), from: u32(from), least_ms, greatest_ms })
    ends.push((from, to))
  }

  forward = Network.from_edges(nodes.size, ends) else panic("both ends of each edge are numbered")
  least_ms = edges.map(edge => u32(edge.least_ms))
  CallGraph { edges, links_into, forward, least_ms, nodes }
}

fn numbered(edges: [Edge]) -> Map<Text, Size> {
  claim is_numbering(result) and result.size <= 2 * edges.size
  claim every edge in edges { result.has(edge.from) and result.has(edge.to) }

  var nodes = Map<Text, Size>()
  for at, edge in edges {
    invariant is_numbering(nodes) and nodes.size <= 2 * at
    invariant every i in 0..at { nodes.has(edges[i].from) and nodes.has(edges[i].to) }

    if not nodes.has(edge.from) { nodes[edge.from] = nodes.size }
    if not nodes.has(edge.to) { nodes[edge.to] = nodes.size }
  }

  nodes
}

// Returns none if no edge touches the service.
pub fn CallGraph.node_of(self, service: Str) -> Size? { @nodes.get(service) }

pub fn CallGraph.node_count(self) -> Size { @links_into.size }
