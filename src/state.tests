// These tests break each rule in `State.rules` on purpose. The routes never do, so nothing else
// would notice if a rule were weakened or removed.

fn edge_to(to: Str) -> Edge { Edge { from: "db", to, least_ms: 1, greatest_ms: 2 } }

fn report(edit state: State, service: Str, at_ms: Int) {
  _ = state.report("i", Anomaly { service, at_ms }, agent: "probe")
}

fn passes_rules(before: State, role: Role, caller: Str, make_edit: fn(edit State)) -> Bool {
  var after = copy before, tx = saved_state.fake_tx(caller, Moment.epoch(), role.rank)
  make_edit(edit after)
  saved_state.run_rules(before, after, edit tx)
  tx.broken_rule is none
}

// Returns whether the rules let this caller make the edit, to one edge, incident and report.
fn is_allowed(role: Role, make_edit: fn(edit State), caller: Str = "ann") -> Bool {
  var before = State {}
  before.put_edge(edge_to("api"))
  before.open_incident("i", "Outage", Moment.epoch())
  report(edit before, "db", 100)
  passes_rules(before, role, caller, make_edit)
}

fn may_agent(make_edit: fn(edit State)) -> Bool { is_allowed(:responder, make_edit, "key:probe") }

test "only engineers change the call graph" {
  expect is_allowed(:engineer, state => state.put_edge(edge_to("web")))
  expect not is_allowed(:responder, state => state.put_edge(edge_to("web")))
  expect not is_allowed(:responder, state => { _ = state.remove_edge("db", "api") })
}

test "the call graph has at most 50,000 edges" {
  expect is_allowed(:engineer, state => for i in 1..50_000 { state.put_edge(edge_to("{i}")) })
  expect not is_allowed(:engineer, state => for i in 0..50_000 { state.put_edge(edge_to("{i}")) })
}

test "only engineers remove incidents" {
  expect is_allowed(:engineer, state => { _ = state.remove_incident("i") })
  expect not is_allowed(:responder, state => { _ = state.remove_incident("i") })
}

fn open_incidents(edit state: State, count: Int) {
  for i in 0..count { state.open_incident("{i}", "Outage", Moment.epoch()) }
}

test "there are at most 10,000 incidents" {
  expect is_allowed(:responder, state => open_incidents(edit state, 9_999))
  expect not is_allowed(:responder, state => open_incidents(edit state, 10_000))
}

test "agents open incidents up to 9,000 and people up to 10,000, and reports always go on" {
  set_time_limit(2m)
  var stored = State {}
  stored.open_incident("i", "Outage", Moment.epoch())
  for size in [1, 8_998, 8_999, 9_000, 9_001, 9_500, 9_998, 9_999, 10_000] {
    for i in stored.incidents.size()..size {
      stored.open_incident("old {i}", "Outage", Moment.epoch())
    }

    for count in 1..=2 {
      by_agent = passes_rules(stored, :responder, "key:probe", it => open_incidents(edit it, count))
      by_person = passes_rules(stored, :responder, "ann", it => open_incidents(edit it, count))
      expect by_agent == (size + count <= 9_000) and by_person == (size + count <= 10_000)
    }

    expect passes_rules(stored, :responder, "key:probe", it => report(edit it, "db", 1))
    expect passes_rules(stored, :responder, "key:probe", it => it.note_refusal("i"))
  }
}

test "agents report under their own keys, and engineers remove" {
  expect may_agent(state => report(edit state, "api", 5))
  expect not is_allowed(:responder, state => report(edit state, "api", 5), "key:another")
  expect not is_allowed(:admin, state => report(edit state, "api", 5))
  expect is_allowed(:engineer, state => { _ = state.remove_report("i", "db") })
  expect not may_agent(state => { _ = state.remove_report("i", "db") })
}

fn set_db_aside(edit state: State) {
  _ = state.set_aside("i", Anomaly { service: "db", at_ms: 100 }, by: "ann")
}

fn with_db_aside() -> State {
  var state = State {}
  state.open_incident("i", "Outage", Moment.epoch())
  report(edit state, "db", 100)
  set_db_aside(edit state)
  state
}

test "only people set a failure aside, or bring it back" {
  expect is_allowed(:responder, state => set_db_aside(edit state))
  expect not may_agent(state => set_db_aside(edit state))
  for caller in ["ann", "key:probe"] {
    expect (caller == "ann")
      == passes_rules(with_db_aside(), :responder, caller, it => { _ = it.bring_back("i", "db") })
  }
}

test "a person can't change a report's time or its agent" {
  for (at_ms, agent) in [(99, "probe"), (100, "another")] {
    expect not is_allowed(:admin, state => {
      state.reports.put(("i", "db"), Report { at_ms, agent })
      state.note_incident_change("i")
    })
  }
}

test "a time that's new isn't set aside" {
  expect passes_rules(with_db_aside(), :responder, "key:probe", it => report(edit it, "db", 99))
  expect not passes_rules(with_db_aside(), :responder, "key:probe", state => {
    state.reports.put(("i", each("db", "api")), Report {
      at_ms: 99,
      agent: "probe",
      set_aside_by: "ann",
    })

    state.note_incident_change("i")
  })
}

test "a failure is either judged or set aside, and only an earlier report brings it back" {
  var state = with_db_aside()
  for at_ms in [100, 101] { report(edit state, "db", at_ms) }
  expect state.anomalies_of("i").is_empty() and state.failure_of("i", "db") is :set_aside
  expect state.set_aside_in("i") == [SetAside { service: "db", at_ms: 100, by: "ann" }]

  report(edit state, "db", 99)
  set_db_aside(edit state)
  expect state.anomalies_of("i") == [Anomaly { service: "db", at_ms: 99 }]
  expect state.set_aside_in("i").is_empty()
}

test "no report moves a first anomaly later" {
  expect may_agent(state => report(edit state, "db", 99))
  expect not may_agent(state => {
    _ = state.remove_report("i", "db")
    report(edit state, "db", 101)
  })
}

test "an incident has at most 1,000 failed services" {
  expect may_agent(state => for i in 1..1_000 { report(edit state, "{i}", 5) })
  expect not may_agent(state => for i in 0..1_000 { report(edit state, "{i}", 5) })
}

test "no edge or report changes without a new revision" {
  expect not is_allowed(:engineer, state => state.edges.remove(("db", "api")))
  expect not is_allowed(:engineer, state => state.reports.remove(("i", "db")))
  expect not is_allowed(:engineer, state => state.revisions.remove("graph"))
  expect not may_agent(state => {
    state.reports.put(("missing", "db"), Report { at_ms: 1, agent: "probe" })
  })
}

test "an incident can't go back to a revision that may be cached" {
  expect not is_allowed(:engineer, state => {
    _ = state.incidents.update("i", it => { it.revision = 0 })
  })
}

test "a refusal is marked under a new revision, and the mark stays" {
  expect may_agent(state => state.note_refusal("i"))
  expect may_agent(state => state.note_refusal("removed"))
  expect not may_agent(state => {
    _ = state.incidents.update("i", it => { it.reports_refused = true })
  })

  var before = State {}
  before.open_incident("i", "Outage", Moment.epoch())
  before.note_refusal("i")
  expect not passes_rules(before, :admin, "ann", state => {
    state.incidents.put("i", Incident { title: "Outage", opened_at: Moment.epoch(), revision: 2 })
  })
}

test "only people change a tolerance, and never without a new revision" {
  expect is_allowed(:responder, state => { _ = state.set_tolerance("i", 30) })
  expect not may_agent(state => { _ = state.set_tolerance("i", 30) })
  expect may_agent(state => state.open_incident("new", "Outage", Moment.epoch(), 30))
  expect not is_allowed(:responder, state => {
    _ = state.incidents.update("i", it => { it.tolerance_ms = 30 })
  })
}

test "repeating what's known keeps the revision" {
  var state = State {}
  state.open_incident("i", "Outage", Moment.epoch())
  for at_ms in [100, 100, 101] {
    state.put_edge(edge_to("api"))
    report(edit state, "db", at_ms)
    expect state.revision_of("i") == Revision { incident: 1, graph: 1 }
  }
}

// "i" has db at 100. "twin" has db at 90 and api at 110, from another agent.
fn with_twin() -> State {
  var state = State {}
  for id in ["i", "twin", "bystander"] { state.open_incident(id, "Outage", Moment.epoch()) }
  report(edit state, "db", 100)
  _ = state.report("twin", Anomaly { service: "db", at_ms: 90 }, agent: "another")
  _ = state.report("twin", Anomaly { service: "api", at_ms: 110 }, agent: "another")
  state
}

test "only engineers merge incidents" {
  for (role, caller) in [(Role.engineer, "eve"), (:responder, "rae"), (:responder, "key:another")] {
    expect (caller == "eve")
      == passes_rules(with_twin(), role, caller, it => { expect it.merge("i", "twin") is :merged })
  }
}

fn may_engineer_move(service: Str, at_ms: Int, agent: Str, removed: Str) -> Bool {
  passes_rules(with_twin(), :engineer, "eve", state => {
    _ = state.report("i", Anomaly { service, at_ms }, agent)
    _ = state.set_tolerance("twin", 30)  // It isn't enough that the incident changes.
    _ = state.remove_incident(removed)
  })
}

test "an engineer can only add a report that an incident which they remove had" {
  expect may_engineer_move("db", 90, "another", removed: "twin")
  expect not may_engineer_move("db", 89, "another", removed: "twin")
  expect not may_engineer_move("db", 90, "probe", removed: "twin")
  expect not may_engineer_move(each("api", "web"), 90, "another", removed: "twin")
  expect not may_engineer_move("db", 90, "another", removed: each("bystander", "missing"))
}

// The caller is both an engineer and the report's agent, so that no other rule objects.
test "only a merge moves a time later, and only from one that's set aside to one that counts" {
  (is_early_aside, is_late_aside, is_removed) =
    (each(false, true), each(false, true), each(false, true))
  var before = with_twin()
  if is_early_aside {
    _ = before.set_aside("twin", Anomaly { service: "db", at_ms: 90 }, "ann")
  }

  if is_late_aside { set_db_aside(edit before) }

  is_passed = passes_rules(before, :engineer, "key:probe", state => {
    state.reports.put(("twin", "db"), Report { at_ms: 100, agent: "probe" })
    state.note_incident_change("twin")
    if is_removed { _ = state.remove_incident("i") }
  })

  expect is_passed == (is_early_aside and not is_late_aside and is_removed)
}

test "a merge may fill an incident, and one that would overfill it changes nothing" {
  var state = with_twin()
  for i in 1..1_000 { report(edit state, "{i}", 5) }
  set_db_aside(edit state)
  before = copy state
  expect state.merge("i", "twin") is :too_many_failures
  expect state.merge("twin", "i") is :too_many_failures
  expect state.incidents.all().to_list() == before.incidents.all().to_list()
  expect state.reports.all().to_list() == before.reports.all().to_list()

  _ = state.remove_report("i", "1")
  expect state.merge("i", "twin") is :merged
  expect state.reports.count_under("i") == 1_000 and state.reports.size() == 1_000
}

test "the kept incident is marked if either had refused a report" {
  var state = with_twin()
  marked = each("i", "twin", "bystander")
  state.note_refusal(marked)
  expect state.merge("i", "twin") is :merged
  expect state.incidents.get("i")?.reports_refused == (marked != "bystander")
}
