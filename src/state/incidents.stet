// Opens, changes and removes incidents.
part of state

pub fn State.open_incident(
  edit self,
  id: Str,
  title: Title,
  now: Moment,
  tolerance_ms: Tolerance = 0,
) {
  @incidents.insert(id, Incident { title, opened_at: now, tolerance_ms })
}

// Returns false if there's no such incident.
pub fn State.set_tolerance(edit self, id: Str, tolerance_ms: Tolerance) -> Bool {
  claim result == (old @incidents).has(id)
  claim if result { @incidents.row(id)?.tolerance_ms == tolerance_ms }
  claim @incidents.differs_only_at(old @incidents, id)

  stored = @incidents.get(id) else return false
  if stored.tolerance_ms != tolerance_ms {
    @incidents.put(id, Incident { ..stored, tolerance_ms })
    @note_incident_change(id)
  }

  true
}

// Returns false if there's no such incident.
pub fn State.remove_incident(edit self, id: Str) -> Bool {
  claim every key: (Text, Text) {
    @reports.row(key) == if result and key.0 == id { none } else { (old @reports).row(key) }
  }

  if not @incidents.has(id) { return false }
  @incidents.remove(id)
  _ = @reports.remove_range(:under(id))
  true
}

// Records that a report was turned away for want of room. The incident may have been removed since.
pub fn State.note_refusal(edit self, incident: Str) {
  claim if (old @incidents).has(incident) { @incidents.row(incident)?.reports_refused == true }
  claim @incidents.differs_only_at(old @incidents, incident)

  if @incidents.get(incident) is some(stored) and not stored.reports_refused {
    @incidents.put(incident, Incident { ..stored, reports_refused: true })
    @note_incident_change(incident)
  }
}
