// The stored data, and the rules that every change to it follows.
import server/saved_state { Tx }
import server/store
import ./access { Role }
import ./facts { Delay, Edge, max_edges }

pub data Delays { least_ms: Delay, greatest_ms: Delay } where least_ms <= greatest_ms

pub fn Delays.between(self, from: Str, to: Str) -> Edge {
  Edge { from, to, least_ms: @least_ms, greatest_ms: @greatest_ms }
}

const max_incidents = 10_000

pub type Title = Text where 1 <= it.char_count() <= 200
pub data Incident { title: Title, opened_at: Moment }

pub type State {
  pub readonly incidents: store.Table<Text, Incident> = store.Table(),
  pub readonly edges: store.Table<(Text, Text), Delays> = store.Table(),  // by `from` and `to`
}

pub State is store.Tables

pub const database = saved_state.Database<State>.new()

// Adds the edge, or replaces its delays.
pub fn State.put_edge(edit self, edge: Edge) {
  delays = Delays { least_ms: edge.least_ms, greatest_ms: edge.greatest_ms }
  @edges.put((edge.from, edge.to), delays)
}

// Returns false if there's no such edge.
pub fn State.remove_edge(edit self, from: Str, to: Str) -> Bool {
  if not @edges.has((from, to)) { return false }
  @edges.remove((from, to))
  true
}

pub fn State.open_incident(edit self, id: Str, title: Title, now: Moment) {
  @incidents.insert(id, Incident { title, opened_at: now })
}

// Returns false if there's no such incident.
pub fn State.remove_incident(edit self, id: Str) -> Bool {
  if not @incidents.has(id) { return false }
  @incidents.remove(id)
  true
}

pub State is saved_state.Stored {
  keeps_members = true

  fn rules(before: State, after: State, edit tx: Tx) {
    State { incidents, edges } = after  // A new table won't compile until it's listed here.

    is_same_graph = edges.all_changes(before.edges, (_, _, _) => false)
    is_engineer = tx.role >= Role.engineer.rank
    tx.guard_rule("only engineers change the call graph", is_same_graph or is_engineer)
    tx.guard_rule(
      "the call graph is within its quota",
      edges.size() <= max_edges,
      message: "The call graph can have at most 50,000 edges.",
    )

    keeps_incidents = incidents.all_changes(before.incidents, (_, _, now) => now is not none)
    tx.guard_rule("only engineers remove incidents", keeps_incidents or is_engineer)
    tx.guard_rule(
      "the incidents are within their quota",
      incidents.size() <= max_incidents,
      message: "There can be at most 10,000 incidents. Delete some old ones.",
    )
  }
}
