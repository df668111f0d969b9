// The stored data, and the rules that every change to it follows.
import server/saved_state { Tx }
import server/store
import ./access { Role }
import ./facts { Delay, Edge, max_edges }

pub data Delays { least_ms: Delay, greatest_ms: Delay } where least_ms <= greatest_ms

pub fn Delays.between(self, from: Str, to: Str) -> Edge {
  Edge { from, to, least_ms: @least_ms, greatest_ms: @greatest_ms }
}

pub type State {
  pub readonly edges: store.Table<(Text, Text), Delays> = store.Table(),  // by `from` and `to`
}

pub State is store.Tables

pub const database = saved_state.Database<State>.new()

// Adds the edge, or replaces its delays.
pub fn State.put_edge(edit self, edge: Edge) {
  delays = Delays { least_ms: edge.least_ms, greatest_ms: edge.greatest_ms }
  @edges.put((edge.from, edge.to), delays)
}

// Returns false if there's no such edge.
pub fn State.remove_edge(edit self, from: Str, to: Str) -> Bool {
  if not @edges.has((from, to)) { return false }
  @edges.remove((from, to))
  true
}

pub State is saved_state.Stored {
  keeps_members = true

  fn rules(before: State, after: State, edit tx: Tx) {
    State { edges } = after  // A new table won't compile until it's listed here.

    is_same_graph = edges.all_changes(before.edges, (_, _, _) => false)
    is_engineer = tx.role >= Role.engineer.rank
    tx.guard_rule("only engineers change the call graph", is_same_graph or is_engineer)
    tx.guard_rule(
      "the call graph is within its quota",
      edges.size() <= max_edges,
      message: "The call graph can have at most 50,000 edges.",
    )
  }
}
