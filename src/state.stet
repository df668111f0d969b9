// The stored data, and the rules that every change to it follows.
import json { Json }
import server/saved_state { Tx }
import server/store
import ./access { Role }
import ./facts { Anomaly, Delay, Edge, Service, SetAside, Tolerance, UnixMs, max_edges }

pub data Delays { least_ms: Delay, greatest_ms: Delay } where least_ms <= greatest_ms

pub fn Delays.between(self, from: Str, to: Str) -> Edge {
  Edge { from, to, least_ms: @least_ms, greatest_ms: @greatest_ms }
}

const max_incidents = 10_000
const places_for_people = 1_000  // the last of those, which no agent may take
const max_anomalies = 1_000      // in one incident

pub type Title = Text where 1 <= it.char_count() <= 200

// `reports_refused` is set once a report has been turned away for want of room.
// `revision` goes up then, and whenever the incident's reports or its tolerance change.
pub data Incident {
  title: Title,
  opened_at: Moment,
  revision: Int = 0,
  reports_refused: Bool = false,
  tolerance_ms: Tolerance = 0,
}

// A service's first anomaly in an incident, and the id of the key that reported it.
// `set_aside_by` is a name and not an id, since it's still shown once that person has been removed.
pub data Report { at_ms: UnixMs, agent: Text, set_aside_by: Text? = none }

pub type State {
  pub readonly incidents: store.Table<Text, Incident> = store.Table(),
  // by incident and service
  pub readonly reports: store.Table<(Text, Text), Report> = store.Table(),
  pub readonly edges: store.Table<(Text, Text), Delays> = store.Table(),  // by `from` and `to`

  // The call graph's revision. It's a row because streams watch rows most cheaply.
  revisions: store.Table<Text, Int> = store.Table(),
}

pub State is store.Tables

pub const database = saved_state.Database<State>.new()

// Whatever is worked out about an incident stays true for as long as this stays the same.
pub data Revision is Json { anomalies: Int, graph: Int }

// Whether it has every change that the other has. They're revisions of one incident.
pub fn Revision.includes(self, other: Revision) -> Bool {
  @anomalies >= other.anomalies and @graph >= other.graph
}

// Returns none if there's no such incident.
pub fn State.revision_of(self, incident: Str) -> Revision? {
  claim (result is none) == (@incidents.row(incident) is none)
  claim if result is some(it) {
    it.graph == @graph_revision() and it.anomalies == @incidents.row(incident)?.revision
  }

  Revision { anomalies: (try @incidents.get(incident)).revision, graph: @graph_revision() }
}

fn State.graph_revision(self) -> Int { @revisions.get("graph") else 0 }

fn State.note_graph_change(edit self) { @revisions.put("graph", @graph_revision() + 1) }

fn State.note_report_change(edit self, incident: Str) {
  if not @incidents.update(incident, it => { it.revision += 1 }) {
    panic("a report has no incident")
  }
}

// Whether these are all of the stored edges, and no others.
pub spec fn State.has_edges(self, edges: [Edge]) -> Bool {
  (every edge in edges {
    @edges.row((edge.from, edge.to)) is some(delays) and delays.are_of(edge)
  })
    and every ends: (Text, Text) {
      if @edges.row(ends) is not none {
        any edge in edges { (edge.from, edge.to) == ends }
      }
    }
}

spec fn Delays.are_of(self, edge: Edge) -> Bool {
  @least_ms == edge.least_ms and @greatest_ms == edge.greatest_ms
}

// Whether it's stored, and isn't set aside.
pub spec fn State.has_anomaly(self, incident: Str, anomaly: Anomaly) -> Bool {
  @reports.row((incident, anomaly.service)) is some(report)
    and report.at_ms == anomaly.at_ms
    and report.set_aside_by is none
}

// Whether these are all of the incident's stored anomalies that aren't set aside, and no others.
pub spec fn State.has_anomalies(self, incident: Str, anomalies: [Anomaly]) -> Bool {
  (every anomaly in anomalies { @has_anomaly(incident, anomaly) }) and every service: Text {
    if @reports.row((incident, service)) is some(report) and report.set_aside_by is none {
      any it in anomalies { it.service == service }
    }
  }
}

// Whether these are all of the rest, and no others.
pub spec fn State.has_set_aside(self, incident: Str, set_aside: [SetAside]) -> Bool {
  (every it in set_aside {
    @reports.row((incident, it.service)) is some(report)
      and report.at_ms == it.at_ms
      and report.set_aside_by == it.by
  })
    and every service: Text {
      if @reports.row((incident, service)) is some(report) and report.set_aside_by is not none {
        any it in set_aside { it.service == service }
      }
    }
}

pub fn State.all_edges(self) -> List<Edge> {
  claim @has_edges(result)

  @edges.all().to_list().map((((from, to), delays)) => delays.between(from, to))
}

// Returns none if the service hasn't failed, or its failure is set aside.
pub fn State.anomaly_of(self, incident: Str, service: Service) -> Anomaly? {
  claim (result is none)
    == (@reports.row((incident, service)) is none or @is_set_aside(incident, service))
  claim if result is some(found) { found.service == service and @has_anomaly(incident, found) }

  report = try @reports.get((incident, service))
  if report.set_aside_by is none { Anomaly { service, at_ms: report.at_ms } } else { none }
}

pub fn State.is_set_aside(self, incident: Str, service: Str) -> Bool {
  @reports.get((incident, service)) is some(report) and report.set_aside_by is not none
}

// Returns those that aren't set aside. They're earliest first, and then by name.
pub fn State.anomalies_of(self, incident: Str) -> List<Anomaly> {
  claim @has_anomalies(incident, result)
  claim every i in 1..result.size { result[i - 1].at_ms <= result[i].at_ms }

  anomalies = @reports.all().under(incident).to_list().filter_map((((_, service), report)) => {
    if report.set_aside_by is none { Anomaly { service, at_ms: report.at_ms } } else { none }
  })

  prove @has_anomalies(incident, anomalies)
  anomalies.sorted_by(it => it.at_ms)
}

// Returns the rest, in the same order.
pub fn State.set_aside_in(self, incident: Str) -> List<SetAside> {
  claim @has_set_aside(incident, result)
  claim every i in 1..result.size { result[i - 1].at_ms <= result[i].at_ms }

  set_aside = @reports.all().under(incident).to_list().filter_map((((_, service), report)) => {
    SetAside { service, at_ms: report.at_ms, by: try report.set_aside_by }
  })

  prove @has_set_aside(incident, set_aside)
  set_aside.sorted_by(it => it.at_ms)
}

// Adds the edge, or replaces its delays.
pub fn State.put_edge(edit self, edge: Edge) {
  claim @edges.row((edge.from, edge.to)) is some(stored) and stored.are_of(edge)
  claim @edges.differs_only_at(old @edges, (edge.from, edge.to))

  delays = Delays { least_ms: edge.least_ms, greatest_ms: edge.greatest_ms }
  if @edges.get((edge.from, edge.to)) == delays { return }
  @edges.put((edge.from, edge.to), delays)
  @note_graph_change()
}

// Returns false if there's no such edge.
pub fn State.remove_edge(edit self, from: Str, to: Str) -> Bool {
  if not @edges.has((from, to)) { return false }
  @edges.remove((from, to))
  @note_graph_change()
  true
}

pub fn State.open_incident(
  edit self,
  id: Str,
  title: Title,
  now: Moment,
  tolerance_ms: Tolerance = 0,
) {
  @incidents.insert(id, Incident { title, opened_at: now, tolerance_ms })
}

// Returns false if there's no such incident.
pub fn State.set_tolerance(edit self, id: Str, tolerance_ms: Tolerance) -> Bool {
  claim result == (old @incidents).has(id)
  claim if result { @incidents.row(id)?.tolerance_ms == tolerance_ms }
  claim @incidents.differs_only_at(old @incidents, id)

  stored = @incidents.get(id) else return false
  if stored.tolerance_ms != tolerance_ms {
    @incidents.put(id, Incident { ..stored, tolerance_ms, revision: stored.revision + 1 })
  }

  true
}

// Returns false if there's no such incident.
pub fn State.remove_incident(edit self, id: Str) -> Bool {
  claim every key: (Text, Text) {
    @reports.row(key) == if result and key.0 == id { none } else { (old @reports).row(key) }
  }

  if not @incidents.has(id) { return false }
  @incidents.remove(id)
  _ = @reports.remove_range(:under(id))
  true
}

// Keeps the earliest time that's been reported for the service, and returns that report. Returns
// none if there's no such incident. An earlier time is new evidence, so it isn't set aside.
pub fn State.report(edit self, incident: Str, anomaly: Anomaly, agent: Str) -> Report? {
  claim (result is not none) == (old @incidents).has(incident)
  claim if result is some(kept) {
    earlier_ms = (old @reports).row((incident, anomaly.service))?.at_ms else anomaly.at_ms
    kept.at_ms == min(earlier_ms, anomaly.at_ms)
      and @reports.row((incident, anomaly.service)) == kept
  }

  if not @incidents.has(incident) { return none }
  if @reports.get((incident, anomaly.service)) is some(known) and known.at_ms <= anomaly.at_ms {
    return known
  }

  report = Report { at_ms: anomaly.at_ms, agent }
  @reports.put((incident, anomaly.service), report)
  @note_report_change(incident)
  report
}

pub fn State.has_room_for(self, incident: Str, service: Str) -> Bool {
  @reports.has((incident, service)) or @reports.count_under(incident) < max_anomalies
}

// Records that a report was turned away for want of room. The incident may have been removed since.
pub fn State.note_refusal(edit self, incident: Str) {
  claim if (old @incidents).has(incident) { @incidents.row(incident)?.reports_refused == true }
  claim @incidents.differs_only_at(old @incidents, incident)

  if @incidents.get(incident) is some(stored) and not stored.reports_refused {
    @incidents.put(incident, Incident {
      ..stored,
      reports_refused: true,
      revision: stored.revision + 1,
    })
  }
}

// Returns false unless that very time is stored. If it's aside already, the first name is kept.
pub fn State.set_aside(edit self, incident: Str, seen: Anomaly, by: Str) -> Bool {
  claim result == ((old @reports).row((incident, seen.service))?.at_ms == seen.at_ms)
  claim @is_set_aside(incident, seen.service)
    == (result or (old self).is_set_aside(incident, seen.service))
  claim @reports.differs_only_at(old @reports, (incident, seen.service))

  stored = @reports.get((incident, seen.service)) else return false
  if stored.at_ms != seen.at_ms { return false }
  if stored.set_aside_by is none {
    @reports.put((incident, seen.service), Report { ..stored, set_aside_by: by })
    @note_report_change(incident)
  }

  true
}

// Returns false if the service's failure isn't set aside.
pub fn State.bring_back(edit self, incident: Str, service: Str) -> Bool {
  claim result == (old self).is_set_aside(incident, service)
  claim not @is_set_aside(incident, service)
  claim @reports.differs_only_at(old @reports, (incident, service))

  stored = @reports.get((incident, service)) else return false
  if stored.set_aside_by is none { return false }
  @reports.put((incident, service), Report { ..stored, set_aside_by: none })
  @note_report_change(incident)
  true
}

// Returns false if the service has no report in this incident.
pub fn State.remove_report(edit self, incident: Str, service: Str) -> Bool {
  if not @reports.has((incident, service)) { return false }
  @reports.remove((incident, service))
  @note_report_change(incident)
  true
}

pub type Merge = merged | missing | same_incident | too_many_failures

// Moves a duplicate's reports into the incident `id`, and removes the duplicate.
pub fn State.merge(edit self, id: Str, from: Str) -> Merge {
  claim (result is :missing) == not ((old @incidents).has(id) and (old @incidents).has(from))
  claim (result is :same_incident) == (from == id and (old @incidents).has(id))
  claim if result is not :merged { identical(self, old self) }
  claim if result is :merged {
    every service: Text {
      @reports.row((id, service)) == (old self).merged_report(id, from, service)
    }
  }

  // It invents no evidence, and loses no failure.
  claim if result is :merged {
    every service: Text {
      if @reports.row((id, service)) is some(left) {
        left.is_same_evidence((old @reports).row((id, service)))
          or left.is_same_evidence((old @reports).row((from, service)))
      }
    }
  }

  claim if result is :merged {
    every service: Text {
      (old self).has_nothing_before(id, from, service, @reports.row((id, service)))
        and (old self).has_nothing_before(from, id, service, @reports.row((id, service)))
    }
  }

  // A report that counts never gives way to one at another time that was set aside.
  claim if result is :merged {
    every service: Text {
      (old self).loses_no_evidence(id, from, service, @reports.row((id, service)))
        and (old self).loses_no_evidence(from, id, service, @reports.row((id, service)))
    }
  }

  // The duplicate is gone, and no other incident is touched.
  claim if result is :merged {
    @incidents.row(from) is none and every service: Text { @reports.row((from, service)) is none }
  }

  claim every other: Text {
    if other != id and other != from {
      @incidents.row(other) == (old @incidents).row(other) and every service: Text {
        @reports.row((other, service)) == (old @reports).row((other, service))
      }
    }
  }

  // The kept incident is itself still, but is marked if either was.
  claim if result is :merged {
    (old @incidents).row(id) is some(was)
      and @incidents.row(id) is some(kept)
      and kept.title == was.title
      and kept.opened_at == was.opened_at
      and kept.tolerance_ms == was.tolerance_ms
      and kept.reports_refused
        == (was.reports_refused or (old @incidents).row(from)?.reports_refused == true)
  }

  duplicate = @incidents.get(from) else return :missing
  if not @incidents.has(id) { return :missing }
  if from == id { return :same_incident }

  new_count = @reports.all().under(from).keys().count(key => not @reports.has((id, key.1)))
  if @reports.count_under(id) + new_count > max_anomalies { return :too_many_failures }

  @copy_reports(id, from)

  // What the duplicate turned away is missing from the kept incident too.
  if duplicate.reports_refused { @note_refusal(id) }
  _ = @remove_incident(from)
  :merged
}

fn State.copy_reports(edit self, id: Str, from: Str) {
  require @incidents.has(id), from != id
  claim @only_has_new_reports(old self, id)
  claim every service: Text {
    @reports.row((id, service)) == (old self).merged_report(id, from, service)
  }

  moving = @reports.all().under(from).to_list()
  for done, ((_, service), report) in moving {
    invariant @only_has_new_reports(old self, id)

    // Each service is as it was or is merged, and those that are done are merged.
    invariant every name: Text {
      @reports.row((id, name)) == (old @reports).row((id, name))
        or @reports.row((id, name)) == (old self).merged_report(id, from, name)
    }

    invariant every ((_, name), _) in moving[..done] {
      @reports.row((id, name)) == (old self).merged_report(id, from, name)
    }

    prove (old @reports).row((from, service)) == report
    if report.replaces(@reports.get((id, service))) {
      @reports.put((id, service), Report { ..report, set_aside_by: none })
      @note_report_change(id)
    }

    prove @reports.row((id, service)) == (old self).merged_report(id, from, service)
  }
}

// Whether a merge takes this report of the duplicate's, in place of what the kept incident has.
fn Report.replaces(self, stored: Report?) -> Bool {
  kept = stored else return true
  if @at_ms != kept.at_ms and @counts() != kept.counts() { return @counts() }
  @at_ms < kept.at_ms
}

fn Report.counts(self) -> Bool { @set_aside_by is none }

// Whether the incidents and reports are as they were, but for this incident's reports and revision.
spec fn State.only_has_new_reports(self, before: State, id: Str) -> Bool {
  before.incidents.row(id) is some(was)
    and @incidents.row(id) is some(now)
    and now == Incident { ..was, revision: now.revision }
    and now.revision >= was.revision
    and (every other: Text {
      if other != id { @incidents.row(other) == before.incidents.row(other) }
    })
    and every key: (Text, Text) {
      @reports.row(key) == before.reports.row(key) or (key.0 == id and now.revision > was.revision)
    }
}

// What a merge leaves for one service.
spec fn State.merged_report(self, id: Str, from: Str, service: Str) -> Report? {
  kept = @reports.row((id, service))
  moved = @reports.row((from, service)) else return kept
  stays = kept is some(it) and match (it.set_aside_by, moved.set_aside_by) {
    (none, some(_)) => true
    (some(_), none) => it.at_ms == moved.at_ms
    else => it.at_ms <= moved.at_ms
  }

  if stays { kept } else { Report { ..moved, set_aside_by: none } }
}

// If the incident has a report of that service, whether `left` is there and no later, unless that
// report was set aside and `left` counts in the `other`.
spec fn State.has_nothing_before(
  self,
  incident: Str,
  other: Str,
  service: Str,
  left: Report?,
) -> Bool {
  if @reports.row((incident, service)) is some(had) {
    left is some(it)
      and (it.at_ms <= had.at_ms
        or (had.set_aside_by is not none
          and it.set_aside_by is none
          and @reports.row((other, service)) == it))
  }
}

// If the incident has a report of that service which counts, whether `left` has its time, or is an
// earlier report that counts in the `other`.
spec fn State.loses_no_evidence(
  self,
  incident: Str,
  other: Str,
  service: Str,
  left: Report?,
) -> Bool {
  if @reports.row((incident, service)) is some(had) and had.set_aside_by is none {
    left is some(it)
      and (it.at_ms == had.at_ms
        or (it.at_ms < had.at_ms
          and it.set_aside_by is none
          and @reports.row((other, service)) == it))
  }
}

fn Report.is_same_evidence(self, other: Report?) -> Bool {
  other?.at_ms == @at_ms and other?.agent == @agent
}

// Whether an incident that this change removes had that report.
fn is_moved(before: State, after: State, service: Str, report: Report) -> Bool {
  not after.incidents.all_changes(before.incidents, (id, _, now) => {
    now is not none or not report.is_same_evidence(before.reports.get((id, service)))
  })
}

// Whether each time that this change moves later was set aside, and gives way to a report that
// counted in an incident which it removes. It's inline so that the rule's proof can see into it.
inline fn only_replaces_false_alarms(before: State, after: State) -> Bool {
  removed = removed_incidents(before, after)
  after.reports.all_changes(before.reports, ((_, service), was, now) => {
    (some(earlier), some(later)) = (was, now) else return true
    later.at_ms <= earlier.at_ms
      or (not earlier.counts()
        and later.counts()
        and removed.any(id => before.reports.get((id, service)) == later))
  })
}

// This looks at every incident, so it's only for the rare change that moves a time later.
fn removed_incidents(before: State, after: State) -> List<Text> {
  claim every id: Text {
    result.has(id) == (before.incidents.row(id) is not none and after.incidents.row(id) is none)
  }

  before.incidents.all().keys().filter(id => not after.incidents.has(id))
}

pub State is saved_state.Stored {
  keeps_members = true

  fn rules(before: State, after: State, edit tx: Tx) {
    // A new table won't compile until it's listed here.
    State { incidents, reports, edges, revisions: _ } = after

    is_same_graph = edges.all_changes(before.edges, (_, _, _) => false)
    is_engineer = tx.role >= Role.engineer.rank
    is_person = access.agent_of(tx) is none
    tx.guard_rule("only engineers change the call graph", is_same_graph or is_engineer)
    tx.guard_rule(
      "the call graph is within its quota",
      edges.size() <= max_edges,
      message: "The call graph can have at most 50,000 edges.",
    )

    keeps_incidents = incidents.all_changes(before.incidents, (_, _, now) => now is not none)
    tx.guard_rule("only engineers remove incidents", keeps_incidents or is_engineer)

    opens_none = incidents.all_changes(before.incidents, (_, was, _) => was is not none)
    leaves_room = incidents.size() <= max_incidents - places_for_people
    tx.guard_rule(
      "agents leave the last places for people",
      opens_none or leaves_room or is_person,
      message: "An agent can't open an incident once there are 9,000, since the last 1,000 places are kept for people. Report to an existing one, or have an engineer delete some old ones.",
    )

    tx.guard_rule(
      "the incidents are within their quota",
      incidents.size() <= max_incidents,
      message: "There can be at most 10,000 incidents. Delete some old ones.",
    )

    keeps_tolerances = incidents.all_changes(before.incidents, (_, was, now) => match (was, now) {
      (some(earlier), some(later)) => later.tolerance_ms == earlier.tolerance_ms
      else => true
    })

    tx.guard_rule("only people change a tolerance", keeps_tolerances or is_person)

    by_right_callers = reports.all_changes(before.reports, ((_, service), was, now) => {
      report = now else return is_engineer
      report.is_same_evidence(was)
        or access.agent_of(tx) == report.agent
        or (is_engineer and is_moved(before, after, service, report))
    })

    tx.guard_rule(
      "agents report under their own keys, and engineers remove or merge",
      by_right_callers,
    )

    keeps_set_aside = reports.all_changes(before.reports, (_, was, now) => match (was, now) {
      (some(earlier), some(later)) =>
        later.at_ms != earlier.at_ms or later.set_aside_by == earlier.set_aside_by
      else => true
    })

    tx.guard_rule("only people set a failure aside, or bring it back", keeps_set_aside or is_person)

    new_times_count = reports.all_changes(before.reports, (_, was, now) => {
      report = now else return true
      report.set_aside_by is none or was?.at_ms == report.at_ms
    })

    kept_new_times = tx.keeps_rule("a time that's new isn't set aside", new_times_count)
    proved require kept_new_times

    is_none_later = reports.all_changes(before.reports, (_, was, now) => match (was, now) {
      (some(earlier), some(later)) => later.at_ms <= earlier.at_ms
      else => true
    })

    never_later = is_none_later or only_replaces_false_alarms(before, after)
    kept_never_later = tx.keeps_rule(
      "a first anomaly only moves later if a merge replaces one that's set aside",
      never_later,
    )
    proved require kept_never_later

    // This has no `message`, since a route has to call `note_refusal` before it answers 409.
    tx.guard_rule(
      "an incident is within its quota",
      reports.all_changes(
        before.reports,
        ((id, _), _, _) => reports.count_under(id) <= max_anomalies,
      ),
    )

    marks_stay = incidents.all_changes(before.incidents, (_, was, now) => match (was, now) {
      (some(earlier), some(later)) => later.reports_refused or not earlier.reports_refused
      else => true
    })

    kept_marks = tx.keeps_rule("an incident never forgets that it refused a report", marks_stay)
    proved require kept_marks

    // The cache of origin lists rests on these five.
    is_graph_noted = if is_same_graph {
      after.graph_revision() >= before.graph_revision()
    } else {
      after.graph_revision() > before.graph_revision()
    }

    kept_graph_noted = tx.keeps_rule("a change to the graph raises its revision", is_graph_noted)
    proved require kept_graph_noted

    are_reports_noted = reports.all_changes(before.reports, ((id, _), _, now) => {
      incident = incidents.get(id) else return now is none
      incident.revision > (before.incidents.get(id)?.revision else 0)
    })

    kept_reports_noted =
      tx.keeps_rule("a change to a report raises its incident's revision", are_reports_noted)
    proved require kept_reports_noted

    are_marks_noted = incidents.all_changes(before.incidents, (_, was, now) => match (was, now) {
      (some(earlier), some(later)) =>
        later.reports_refused == earlier.reports_refused or later.revision > earlier.revision
      else => true
    })

    kept_marks_noted =
      tx.keeps_rule("the first refusal raises its incident's revision", are_marks_noted)
    proved require kept_marks_noted

    are_tolerances_noted = incidents.all_changes(
      before.incidents,
      (_, was, now) => match (was, now) {
        (some(earlier), some(later)) =>
          later.tolerance_ms == earlier.tolerance_ms or later.revision > earlier.revision
        else => true
      },
    )

    kept_tolerances_noted =
      tx.keeps_rule("a new tolerance raises its incident's revision", are_tolerances_noted)
    proved require kept_tolerances_noted

    never_falls = incidents.all_changes(before.incidents, (_, was, now) => match (was, now) {
      (some(earlier), some(later)) => later.revision >= earlier.revision
      else => true
    })

    kept_never_falls = tx.keeps_rule("an incident's revision never falls", never_falls)
    proved require kept_never_falls
  }
}
