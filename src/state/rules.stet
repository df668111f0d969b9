// The rules that every change to the stored data follows. Each is tested as a change is made.
part of state

pub State is saved_state.Stored {
  keeps_members = true

  fn rules(before: State, after: State, edit tx: Tx) {
    // A new table won't compile until it's listed here.
    State { incidents: _, reports: _, edges: _, revisions: _ } = after

    guard_graph(before, after, edit tx)
    guard_incidents(before, after, edit tx)
    guard_reports(before, after, edit tx)

    // These are proved of every route too, which stet only does for a line in this function.
    kept_new_times =
      tx.keeps_rule("a time that's new isn't set aside", new_times_count(before, after))
    proved require kept_new_times

    kept_never_later = tx.keeps_rule(
      "a first anomaly only moves later if a merge replaces one that's set aside",
      only_false_alarms_move_later(before, after),
    )
    proved require kept_never_later

    kept_marks =
      tx.keeps_rule("an incident never forgets that it refused a report", marks_stay(before, after))
    proved require kept_marks

    // The cache of origin lists rests on these five.
    kept_graph_noted =
      tx.keeps_rule("a change to the graph raises its revision", is_graph_noted(before, after))
    proved require kept_graph_noted

    kept_reports_noted = tx.keeps_rule(
      "a change to a report raises its incident's revision",
      are_reports_noted(before, after),
    )
    proved require kept_reports_noted

    kept_marks_noted = tx.keeps_rule(
      "the first refusal raises its incident's revision",
      are_marks_noted(before, after),
    )
    proved require kept_marks_noted

    kept_tolerances_noted = tx.keeps_rule(
      "a new tolerance raises its incident's revision",
      are_tolerances_noted(before, after),
    )
    proved require kept_tolerances_noted

    kept_never_falls =
      tx.keeps_rule("an incident's revision never falls", no_revision_falls(before, after))
    proved require kept_never_falls
  }
}

fn guard_graph(before: State, after: State, edit tx: Tx) {
  tx.guard_rule(
    "only engineers change the call graph",
    is_same_graph(before, after) or is_engineer(tx),
  )

  tx.guard_rule(
    "the call graph is within its quota",
    after.edges.size() <= max_edges,
    message: "The call graph can have at most 50,000 edges.",
  )
}

fn guard_incidents(before: State, after: State, edit tx: Tx) {
  removes_one = any_removed_incident(before, after, _ => true)
  tx.guard_rule("only engineers remove incidents", not removes_one or is_engineer(tx))

  opens_none = after.incidents.all_changes(before.incidents, (_, was, _) => was is not none)
  leaves_room = after.incidents.size() <= max_incidents - places_for_people
  tx.guard_rule(
    "agents leave the last places for people",
    opens_none or leaves_room or is_person(tx),
    message: "An agent can't open an incident once there are 9,000, since the last 1,000 places are kept for people. Report to an existing one, or have an engineer delete some old ones.",
  )

  tx.guard_rule(
    "the incidents are within their quota",
    after.incidents.size() <= max_incidents,
    message: "There can be at most 10,000 incidents. Delete some old ones.",
  )

  keeps_tolerances =
    all_edits(before.incidents, after.incidents, (was, now) => now.tolerance_ms == was.tolerance_ms)
  tx.guard_rule("only people change a tolerance", keeps_tolerances or is_person(tx))
}

fn guard_reports(before: State, after: State, edit tx: Tx) {
  by_right_callers = after.reports.all_changes(before.reports, ((_, service), was, now) => {
    report = now else return is_engineer(tx)
    report.is_same_evidence(was)
      or access.agent_of(tx) == report.agent
      or (is_engineer(tx) and is_moved(before, after, service, report))
  })

  tx.guard_rule(
    "agents report under their own keys, and engineers remove or merge",
    by_right_callers,
  )

  keeps_set_aside = all_edits(before.reports, after.reports, (was, now) => {
    now.at_ms != was.at_ms or now.set_aside_by == was.set_aside_by
  })

  tx.guard_rule(
    "only people set a failure aside, or bring it back",
    keeps_set_aside or is_person(tx),
  )

  // This has no `message`, since a route has to call `note_refusal` before it answers 409.
  fits = after.reports.all_changes(before.reports, ((id, _), _, _) => {
    after.reports.count_under(id) <= max_anomalies
  })

  tx.guard_rule("an incident is within its quota", fits)
}

fn is_engineer(tx: Tx) -> Bool { tx.role >= Role.engineer.rank }

fn is_person(tx: Tx) -> Bool { access.agent_of(tx) is none }

// Whether an incident that this change removes had that report.
fn is_moved(before: State, after: State, service: Str, report: Report) -> Bool {
  any_removed_incident(before, after, id => {
    report.is_same_evidence(before.reports.get((id, service)))
  })
}

fn Report.is_same_evidence(self, other: Report?) -> Bool {
  other?.at_ms == @at_ms and other?.agent == @agent
}

// This and the functions below are inline so that the rules' proofs can see into them.
inline fn new_times_count(before: State, after: State) -> Bool {
  after.reports.all_changes(before.reports, (_, was, now) => {
    report = now else return true
    not report.is_set_aside() or was?.at_ms == report.at_ms
  })
}

// Whether each time that moves later was set aside, and gives way to a report that counted in an
// incident which this change removes.
inline fn only_false_alarms_move_later(before: State, after: State) -> Bool {
  after.reports.all_changes(before.reports, ((_, service), was, now) => {
    (some(earlier), some(later)) = (was, now) else return true
    later.at_ms <= earlier.at_ms
      or (earlier.is_set_aside()
        and not later.is_set_aside()
        and any_removed_incident(before, after, id => before.reports.get((id, service)) == later))
  })
}

inline fn marks_stay(before: State, after: State) -> Bool {
  all_edits(before.incidents, after.incidents, (was, now) => {
    now.reports_refused or not was.reports_refused
  })
}

inline fn is_graph_noted(before: State, after: State) -> Bool {
  if is_same_graph(before, after) {
    after.graph_revision() >= before.graph_revision()
  } else {
    after.graph_revision() > before.graph_revision()
  }
}

inline fn are_reports_noted(before: State, after: State) -> Bool {
  after.reports.all_changes(before.reports, ((id, _), _, now) => {
    incident = after.incidents.get(id) else return now is none
    incident.revision > (before.incidents.get(id)?.revision else 0)
  })
}

inline fn are_marks_noted(before: State, after: State) -> Bool {
  all_edits(before.incidents, after.incidents, (was, now) => {
    now.reports_refused == was.reports_refused or now.revision > was.revision
  })
}

inline fn are_tolerances_noted(before: State, after: State) -> Bool {
  all_edits(before.incidents, after.incidents, (was, now) => {
    now.tolerance_ms == was.tolerance_ms or now.revision > was.revision
  })
}

inline fn no_revision_falls(before: State, after: State) -> Bool {
  all_edits(before.incidents, after.incidents, (was, now) => now.revision >= was.revision)
}

inline fn is_same_graph(before: State, after: State) -> Bool {
  after.edges.all_changes(before.edges, (_, _, _) => false)
}

// Whether the rule holds of each row that was edited, as opposed to added or removed.
inline fn all_edits<K: store.SavedKey, V: Copy + Owned + Equal>(
  before: store.Table<K, V>,
  after: store.Table<K, V>,
  rule: fn(V, V) -> Bool,
) -> Bool {
  after.all_changes(before, (_, was, now) => {
    (some(earlier), some(later)) = (was, now) else return true
    rule(earlier, later)
  })
}

// Whether this change removes an incident whose id passes the test.
inline fn any_removed_incident(before: State, after: State, passes: fn(Str) -> Bool) -> Bool {
  not after.incidents.all_changes(
    before.incidents,
    (id, _, now) => now is not none or not passes(id),
  )
}
