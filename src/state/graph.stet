// Reads and changes the call graph.
part of state

pub fn Delays.between(self, from: Str, to: Str) -> Edge {
  Edge { from, to, least_ms: @least_ms, greatest_ms: @greatest_ms }
}

// Whether these are all of the stored edges, and no others.
pub spec fn State.has_edges(self, edges: [Edge]) -> Bool {
  (every edge in edges {
    @edges.row((edge.from, edge.to)) is some(delays) and delays.are_of(edge)
  })
    and every ends: (Text, Text) {
      if @edges.row(ends) is not none {
        any edge in edges { (edge.from, edge.to) == ends }
      }
    }
}

spec fn Delays.are_of(self, edge: Edge) -> Bool {
  @least_ms == edge.least_ms and @greatest_ms == edge.greatest_ms
}

pub fn State.all_edges(self) -> List<Edge> {
  claim @has_edges(result)

  @edges.all().to_list().map((((from, to), delays)) => delays.between(from, to))
}

// Adds the edge, or replaces its delays.
pub fn State.put_edge(edit self, edge: Edge) {
  claim @edges.row((edge.from, edge.to)) is some(stored) and stored.are_of(edge)
  claim @edges.differs_only_at(old @edges, (edge.from, edge.to))

  delays = Delays { least_ms: edge.least_ms, greatest_ms: edge.greatest_ms }
  if @edges.get((edge.from, edge.to)) == delays { return }
  @edges.put((edge.from, edge.to), delays)
  @note_graph_change()
}

// Returns false if there's no such edge.
pub fn State.remove_edge(edit self, from: Str, to: Str) -> Bool {
  if not @edges.has((from, to)) { return false }
  @edges.remove((from, to))
  @note_graph_change()
  true
}
