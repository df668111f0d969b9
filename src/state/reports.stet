// Reads and changes an incident's reports, and what's set aside.
part of state

// Whether it's stored, and isn't set aside.
pub spec fn State.has_anomaly(self, incident: Str, anomaly: Anomaly) -> Bool {
  @reports.row((incident, anomaly.service)) is some(report)
    and report.at_ms == anomaly.at_ms
    and report.set_aside_by is none
}

// Whether these are all of the incident's stored anomalies that aren't set aside, and no others.
pub spec fn State.has_anomalies(self, incident: Str, anomalies: [Anomaly]) -> Bool {
  (every anomaly in anomalies { @has_anomaly(incident, anomaly) }) and every service: Text {
    if @reports.row((incident, service)) is some(report) and report.set_aside_by is none {
      any it in anomalies { it.service == service }
    }
  }
}

// Whether these are all of the rest, and no others.
pub spec fn State.has_set_aside(self, incident: Str, set_aside: [SetAside]) -> Bool {
  (every it in set_aside {
    @reports.row((incident, it.service)) is some(report)
      and report.at_ms == it.at_ms
      and report.set_aside_by == it.by
  })
    and every service: Text {
      if @reports.row((incident, service)) is some(report) and report.set_aside_by is not none {
        any it in set_aside { it.service == service }
      }
    }
}

spec fn State.is_stored_aside(self, incident: Str, service: Str) -> Bool {
  @reports.row((incident, service)) is some(report) and report.set_aside_by is not none
}

// What an incident has for one service.
pub type Failure = counts(Anomaly) | set_aside | no_report

pub fn State.failure_of(self, incident: Str, service: Service) -> Failure {
  claim (result is :no_report) == (@reports.row((incident, service)) is none)
  claim (result is :set_aside) == @is_stored_aside(incident, service)
  claim if result is :counts(found) { found.service == service and @has_anomaly(incident, found) }

  report = @reports.get((incident, service)) else return :no_report
  if report.is_set_aside() { :set_aside } else { :counts(Anomaly { service, at_ms: report.at_ms }) }
}

// Returns those that aren't set aside. They're earliest first, and then by name.
pub fn State.anomalies_of(self, incident: Str) -> List<Anomaly> {
  claim @has_anomalies(incident, result)
  claim every i in 1..result.size { result[i - 1].at_ms <= result[i].at_ms }

  anomalies = @reports.all().under(incident).to_list().filter_map((((_, service), report)) => {
    if report.is_set_aside() { none } else { Anomaly { service, at_ms: report.at_ms } }
  })

  prove @has_anomalies(incident, anomalies)
  anomalies.sorted_by(it => it.at_ms)
}

// Returns the rest, in the same order.
pub fn State.set_aside_in(self, incident: Str) -> List<SetAside> {
  claim @has_set_aside(incident, result)
  claim every i in 1..result.size { result[i - 1].at_ms <= result[i].at_ms }

  set_aside = @reports.all().under(incident).to_list().filter_map((((_, service), report)) => {
    SetAside { service, at_ms: report.at_ms, by: try report.set_aside_by }
  })

  prove @has_set_aside(incident, set_aside)
  set_aside.sorted_by(it => it.at_ms)
}

pub fn State.set_aside_count(self, incident: Str) -> Int {
  var count = 0
  @reports.with_prefix(incident, (_, report) => if report.is_set_aside() { count += 1 })
  count
}

// Keeps the earliest time that's been reported for the service, and returns that report. Returns
// none if there's no such incident. An earlier time is new evidence, so it isn't set aside.
pub fn State.report(edit self, incident: Str, anomaly: Anomaly, agent: Str) -> Report? {
  claim (result is not none) == (old @incidents).has(incident)
  claim if result is some(kept) {
    earlier_ms = (old @reports).row((incident, anomaly.service))?.at_ms else anomaly.at_ms
    kept.at_ms == min(earlier_ms, anomaly.at_ms)
      and @reports.row((incident, anomaly.service)) == kept
  }

  if not @incidents.has(incident) { return none }
  if @reports.get((incident, anomaly.service)) is some(known) and known.at_ms <= anomaly.at_ms {
    return known
  }

  report = Report { at_ms: anomaly.at_ms, agent }
  @reports.put((incident, anomaly.service), report)
  @note_incident_change(incident)
  report
}

pub fn State.has_room_for(self, incident: Str, service: Str) -> Bool {
  @reports.has((incident, service)) or @reports.count_under(incident) < max_anomalies
}

// Returns false unless that very time is stored. If it's aside already, the first name is kept.
pub fn State.set_aside(edit self, incident: Str, seen: Anomaly, by: Str) -> Bool {
  claim result == ((old @reports).row((incident, seen.service))?.at_ms == seen.at_ms)
  claim @is_stored_aside(incident, seen.service)
    == (result or (old self).is_stored_aside(incident, seen.service))
  claim @reports.differs_only_at(old @reports, (incident, seen.service))

  stored = @reports.get((incident, seen.service)) else return false
  if stored.at_ms != seen.at_ms { return false }
  if not stored.is_set_aside() {
    @reports.put((incident, seen.service), Report { ..stored, set_aside_by: by })
    @note_incident_change(incident)
  }

  true
}

// Returns false if the service's failure isn't set aside.
pub fn State.bring_back(edit self, incident: Str, service: Str) -> Bool {
  claim result == (old self).is_stored_aside(incident, service)
  claim not @is_stored_aside(incident, service)
  claim @reports.differs_only_at(old @reports, (incident, service))

  stored = @reports.get((incident, service)) else return false
  if not stored.is_set_aside() { return false }
  @reports.put((incident, service), Report { ..stored, set_aside_by: none })
  @note_incident_change(incident)
  true
}

// Returns false if the service has no report in this incident.
pub fn State.remove_report(edit self, incident: Str, service: Str) -> Bool {
  if not @reports.has((incident, service)) { return false }
  @reports.remove((incident, service))
  @note_incident_change(incident)
  true
}
