// The rules that every change to the stored data follows.
part of state

fn Report.is_same_evidence(self, other: Report?) -> Bool {
  other?.at_ms == @at_ms and other?.agent == @agent
}

// Whether an incident that this change removes had that report.
fn is_moved(before: State, after: State, service: Str, report: Report) -> Bool {
  not after.incidents.all_changes(before.incidents, (id, _, now) => {
    now is not none or not report.is_same_evidence(before.reports.get((id, service)))
  })
}

// Whether each time that this change moves later was set aside, and gives way to a report that
// counted in an incident which it removes. It's inline so that the rule's proof can see into it.
inline fn only_replaces_false_alarms(before: State, after: State) -> Bool {
  removed = removed_incidents(before, after)
  after.reports.all_changes(before.reports, ((_, service), was, now) => {
    (some(earlier), some(later)) = (was, now) else return true
    later.at_ms <= earlier.at_ms
      or (not earlier.counts()
        and later.counts()
        and removed.any(id => before.reports.get((id, service)) == later))
  })
}

// This looks at every incident, so it's only for the rare change that moves a time later.
fn removed_incidents(before: State, after: State) -> List<Text> {
  claim every id: Text {
    result.has(id) == (before.incidents.row(id) is not none and after.incidents.row(id) is none)
  }

  before.incidents.all().keys().filter(id => not after.incidents.has(id))
}

pub State is saved_state.Stored {
  keeps_members = true

  fn rules(before: State, after: State, edit tx: Tx) {
    // A new table won't compile until it's listed here.
    State { incidents, reports, edges, revisions: _ } = after

    is_same_graph = edges.all_changes(before.edges, (_, _, _) => false)
    is_engineer = tx.role >= Role.engineer.rank
    is_person = access.agent_of(tx) is none
    tx.guard_rule("only engineers change the call graph", is_same_graph or is_engineer)
    tx.guard_rule(
      "the call graph is within its quota",
      edges.size() <= max_edges,
      message: "The call graph can have at most 50,000 edges.",
    )

    keeps_incidents = incidents.all_changes(before.incidents, (_, _, now) => now is not none)
    tx.guard_rule("only engineers remove incidents", keeps_incidents or is_engineer)

    opens_none = incidents.all_changes(before.incidents, (_, was, _) => was is not none)
    leaves_room = incidents.size() <= max_incidents - places_for_people
    tx.guard_rule(
      "agents leave the last places for people",
      opens_none or leaves_room or is_person,
      message: "An agent can't open an incident once there are 9,000, since the last 1,000 places are kept for people. Report to an existing one, or have an engineer delete some old ones.",
    )

    tx.guard_rule(
      "the incidents are within their quota",
      incidents.size() <= max_incidents,
      message: "There can be at most 10,000 incidents. Delete some old ones.",
    )

    keeps_tolerances = incidents.all_changes(before.incidents, (_, was, now) => match (was, now) {
      (some(earlier), some(later)) => later.tolerance_ms == earlier.tolerance_ms
      else => true
    })

    tx.guard_rule("only people change a tolerance", keeps_tolerances or is_person)

    by_right_callers = reports.all_changes(before.reports, ((_, service), was, now) => {
      report = now else return is_engineer
      report.is_same_evidence(was)
        or access.agent_of(tx) == report.agent
        or (is_engineer and is_moved(before, after, service, report))
    })

    tx.guard_rule(
      "agents report under their own keys, and engineers remove or merge",
      by_right_callers,
    )

    keeps_set_aside = reports.all_changes(before.reports, (_, was, now) => match (was, now) {
      (some(earlier), some(later)) =>
        later.at_ms != earlier.at_ms or later.set_aside_by == earlier.set_aside_by
      else => true
    })

    tx.guard_rule("only people set a failure aside, or bring it back", keeps_set_aside or is_person)

    new_times_count = reports.all_changes(before.reports, (_, was, now) => {
      report = now else return true
      report.set_aside_by is none or was?.at_ms == report.at_ms
    })

    kept_new_times = tx.keeps_rule("a time that's new isn't set aside", new_times_count)
    proved require kept_new_times

    is_none_later = reports.all_changes(before.reports, (_, was, now) => match (was, now) {
      (some(earlier), some(later)) => later.at_ms <= earlier.at_ms
      else => true
    })

    never_later = is_none_later or only_replaces_false_alarms(before, after)
    kept_never_later = tx.keeps_rule(
      "a first anomaly only moves later if a merge replaces one that's set aside",
      never_later,
    )
    proved require kept_never_later

    // This has no `message`, since a route has to call `note_refusal` before it answers 409.
    tx.guard_rule(
      "an incident is within its quota",
      reports.all_changes(
        before.reports,
        ((id, _), _, _) => reports.count_under(id) <= max_anomalies,
      ),
    )

    marks_stay = incidents.all_changes(before.incidents, (_, was, now) => match (was, now) {
      (some(earlier), some(later)) => later.reports_refused or not earlier.reports_refused
      else => true
    })

    kept_marks = tx.keeps_rule("an incident never forgets that it refused a report", marks_stay)
    proved require kept_marks

    // The cache of origin lists rests on these five.
    is_graph_noted = if is_same_graph {
      after.graph_revision() >= before.graph_revision()
    } else {
      after.graph_revision() > before.graph_revision()
    }

    kept_graph_noted = tx.keeps_rule("a change to the graph raises its revision", is_graph_noted)
    proved require kept_graph_noted

    are_reports_noted = reports.all_changes(before.reports, ((id, _), _, now) => {
      incident = incidents.get(id) else return now is none
      incident.revision > (before.incidents.get(id)?.revision else 0)
    })

    kept_reports_noted =
      tx.keeps_rule("a change to a report raises its incident's revision", are_reports_noted)
    proved require kept_reports_noted

    are_marks_noted = incidents.all_changes(before.incidents, (_, was, now) => match (was, now) {
      (some(earlier), some(later)) =>
        later.reports_refused == earlier.reports_refused or later.revision > earlier.revision
      else => true
    })

    kept_marks_noted =
      tx.keeps_rule("the first refusal raises its incident's revision", are_marks_noted)
    proved require kept_marks_noted

    are_tolerances_noted = incidents.all_changes(
      before.incidents,
      (_, was, now) => match (was, now) {
        (some(earlier), some(later)) =>
          later.tolerance_ms == earlier.tolerance_ms or later.revision > earlier.revision
        else => true
      },
    )

    kept_tolerances_noted =
      tx.keeps_rule("a new tolerance raises its incident's revision", are_tolerances_noted)
    proved require kept_tolerances_noted

    never_falls = incidents.all_changes(before.incidents, (_, was, now) => match (was, now) {
      (some(earlier), some(later)) => later.revision >= earlier.revision
      else => true
    })

    kept_never_falls = tx.keeps_rule("an incident's revision never falls", never_falls)
    proved require kept_never_falls
  }
}
