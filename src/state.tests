// These tests break each rule in `State.rules` on purpose. The routes never do, so nothing else
// would notice if a rule were weakened or removed.

fn edge_to(to: Str) -> Edge { Edge { from: "db", to, least_ms: 1, greatest_ms: 2 } }

// Returns whether the rules let someone in this role make the edit, to a graph with one edge.
fn is_allowed(role: Role, make_edit: fn(edit State)) -> Bool {
  var before = State {}
  before.put_edge(edge_to("api"))
  var after = copy before, tx = saved_state.fake_tx("ann", Moment.epoch(), role.rank)
  make_edit(edit after)
  saved_state.run_rules(before, after, edit tx)
  tx.broken_rule is none
}

test "only engineers change the call graph" {
  expect is_allowed(:engineer, state => state.put_edge(edge_to("web")))
  expect not is_allowed(:responder, state => state.put_edge(edge_to("web")))
  expect not is_allowed(:responder, state => { _ = state.remove_edge("db", "api") })
}

test "the call graph has at most 50,000 edges" {
  expect is_allowed(:engineer, state => for i in 1..50_000 { state.put_edge(edge_to("{i}")) })
  expect not is_allowed(:engineer, state => for i in 0..50_000 { state.put_edge(edge_to("{i}")) })
}
