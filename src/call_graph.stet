// The call graph in the form that searches use. Services are numbered as nodes, and an edge's
// number is its position in `edges`.
import graph { Network }
import ./facts { Edge, max_edges }

pub type CallGraph {
  pub readonly edges: List<Edge>,
  pub readonly forward: Network,
  pub readonly backward: Network,
  pub readonly least_ms: List<u32>,
  pub readonly greatest_ms: List<u32>,
  nodes: Map<Text, Size>,
} where edges.size <= max_edges

pub fn CallGraph.new(take edges: List<Edge>) -> CallGraph {
  require edges.size <= max_edges
  claim result.edges == old edges

  var nodes = Map<Text, Size>(), ends = List<(Int, Int)>()
  for edge in edges {
    ends.push((number(edit nodes, edge.from), number(edit nodes, edge.to)))
  }

  forward = Network.from_edges(nodes.size, ends) else panic("both ends of each edge are numbered")
  least_ms = edges.map(edge => u32(edge.least_ms))
  greatest_ms = edges.map(edge => u32(edge.greatest_ms))
  CallGraph { edges, backward: forward.reversed(), forward, least_ms, greatest_ms, nodes }
}

fn number(edit nodes: Map<Text, Size>, service: Str) -> Size {
  next = nodes.size
  nodes.get_or_insert(service, next)
}

// Returns none if no edge touches the service.
pub fn CallGraph.node_of(self, service: Str) -> Size? { @nodes.get(service) }

pub fn CallGraph.node_count(self) -> Size { @nodes.size }
