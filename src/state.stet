// The stored data, and its revisions. The parts have its reads, its changes and its rules.
part state/graph, state/incidents, state/reports, state/merge, state/rules

import json { Json }
import server/saved_state { Tx }
import server/store
import ./access { Role }
import ./facts { Anomaly, Delay, Edge, Service, SetAside, Tolerance, UnixMs, max_edges }

pub data Delays { least_ms: Delay, greatest_ms: Delay } where least_ms <= greatest_ms

const max_incidents = 10_000
const places_for_people = 1_000  // the last of those, which no agent may take
const max_anomalies = 1_000      // in one incident

pub type Title = Text where 1 <= it.char_count() <= 200

// `reports_refused` is set once a report has been turned away for want of room.
// `revision` goes up then, and whenever the incident's reports or its tolerance change.
pub data Incident {
  title: Title,
  opened_at: Moment,
  revision: Int = 0,
  reports_refused: Bool = false,
  tolerance_ms: Tolerance = 0,
}

// A service's first anomaly in an incident, and the id of the key that reported it.
// `set_aside_by` is a name and not an id, since it's still shown once that person has been removed.
pub data Report { at_ms: UnixMs, agent: Text, set_aside_by: Text? = none }

// Spec functions read the field for themselves, so that a slip here can't change them too.
fn Report.is_set_aside(self) -> Bool { @set_aside_by is not none }

pub type State {
  pub readonly incidents: store.Table<Text, Incident> = store.Table(),
  // by incident and service
  pub readonly reports: store.Table<(Text, Text), Report> = store.Table(),
  pub readonly edges: store.Table<(Text, Text), Delays> = store.Table(),  // by `from` and `to`

  // The call graph's revision. It's a row because streams watch rows most cheaply.
  revisions: store.Table<Text, Int> = store.Table(),
}

pub State is store.Tables

pub const database = saved_state.Database<State>.new()

// Whatever is worked out about an incident stays true for as long as this stays the same. It has
// the incident's own `revision`, and the call graph's.
pub data Revision is Json { incident: Int, graph: Int }

// Whether it has every change that the other has. They're revisions of one incident.
pub fn Revision.includes(self, other: Revision) -> Bool {
  @incident >= other.incident and @graph >= other.graph
}

// Returns none if there's no such incident.
pub fn State.revision_of(self, incident: Str) -> Revision? {
  claim (result is none) == (@incidents.row(incident) is none)
  claim if result is some(it) {
    it.graph == @graph_revision() and it.incident == @incidents.row(incident)?.revision
  }

  Revision { incident: (try @incidents.get(incident)).revision, graph: @graph_revision() }
}

fn State.graph_revision(self) -> Int { @revisions.get("graph") else 0 }

fn State.note_graph_change(edit self) { @revisions.put("graph", @graph_revision() + 1) }

// Whatever changes an incident or its reports has to call this, as the rules check.
fn State.note_incident_change(edit self, id: Str) {
  if not @incidents.update(id, it => { it.revision += 1 }) { panic("there's no such incident") }
}
