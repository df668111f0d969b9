// Merges two incidents that are one outage.
part of state

pub type Merge = merged | missing | same_incident | too_many_failures

// Moves a duplicate's reports into the incident `id`, and removes the duplicate.
pub fn State.merge(edit self, id: Str, from: Str) -> Merge {
  claim (result is :missing) == not ((old @incidents).has(id) and (old @incidents).has(from))
  claim (result is :same_incident) == (from == id and (old @incidents).has(id))
  claim if result is not :merged { identical(self, old self) }
  claim if result is :merged {
    every service: Text {
      @reports.row((id, service)) == (old self).merged_report(id, from, service)
    }
  }

  // It invents no evidence, and loses no failure.
  claim if result is :merged {
    every service: Text {
      if @reports.row((id, service)) is some(left) {
        left.is_same_evidence((old @reports).row((id, service)))
          or left.is_same_evidence((old @reports).row((from, service)))
      }
    }
  }

  claim if result is :merged {
    every service: Text {
      (old self).has_nothing_before(id, from, service, @reports.row((id, service)))
        and (old self).has_nothing_before(from, id, service, @reports.row((id, service)))
    }
  }

  // A report that counts never gives way to one at another time that was set aside.
  claim if result is :merged {
    every service: Text {
      (old self).loses_no_evidence(id, from, service, @reports.row((id, service)))
        and (old self).loses_no_evidence(from, id, service, @reports.row((id, service)))
    }
  }

  // The duplicate is gone, and no other incident is touched.
  claim if result is :merged {
    @incidents.row(from) is none and every service: Text { @reports.row((from, service)) is none }
  }

  claim every other: Text {
    if other != id and other != from {
      @incidents.row(other) == (old @incidents).row(other) and every service: Text {
        @reports.row((other, service)) == (old @reports).row((other, service))
      }
    }
  }

  // The kept incident is itself still, but is marked if either was.
  claim if result is :merged {
    (old @incidents).row(id) is some(was)
      and @incidents.row(id) is some(kept)
      and kept.title == was.title
      and kept.opened_at == was.opened_at
      and kept.tolerance_ms == was.tolerance_ms
      and kept.reports_refused
        == (was.reports_refused or (old @incidents).row(from)?.reports_refused == true)
  }

  // The rules' proofs need this, to know that `any_removed_incident` finds the duplicate.
  claim @incidents.has_same_origin(old @incidents)

  duplicate = @incidents.get(from) else return :missing
  if not @incidents.has(id) { return :missing }
  if from == id { return :same_incident }

  new_count = @reports.all().under(from).keys().count(key => not @reports.has((id, key.1)))
  if @reports.count_under(id) + new_count > max_anomalies { return :too_many_failures }

  @copy_reports(id, from)

  // What the duplicate turned away is missing from the kept incident too.
  if duplicate.reports_refused { @note_refusal(id) }
  _ = @remove_incident(from)
  :merged
}

fn State.copy_reports(edit self, id: Str, from: Str) {
  require @incidents.has(id), from != id
  claim @only_has_new_reports(old self, id)
  claim every service: Text {
    @reports.row((id, service)) == (old self).merged_report(id, from, service)
  }

  moving = @reports.all().under(from).to_list()
  for done, ((_, service), report) in moving {
    invariant @only_has_new_reports(old self, id)

    // Each service is as it was or is merged, and those that are done are merged.
    invariant every name: Text {
      @reports.row((id, name)) == (old @reports).row((id, name))
        or @reports.row((id, name)) == (old self).merged_report(id, from, name)
    }

    invariant every ((_, name), _) in moving[..done] {
      @reports.row((id, name)) == (old self).merged_report(id, from, name)
    }

    prove (old @reports).row((from, service)) == report
    if report.replaces(@reports.get((id, service))) {
      @reports.put((id, service), Report { ..report, set_aside_by: none })
      @note_incident_change(id)
    }

    prove @reports.row((id, service)) == (old self).merged_report(id, from, service)
  }
}

// Whether a merge takes this report of the duplicate's, in place of what the kept incident has.
fn Report.replaces(self, stored: Report?) -> Bool {
  kept = stored else return true
  is_just_one_aside = @is_set_aside() != kept.is_set_aside()
  if @at_ms != kept.at_ms and is_just_one_aside { return kept.is_set_aside() }
  @at_ms < kept.at_ms
}

// Whether the incidents and reports are as they were, but for this incident's reports and revision.
spec fn State.only_has_new_reports(self, before: State, id: Str) -> Bool {
  @incidents.has_same_origin(before.incidents)
    and before.incidents.row(id) is some(was)
    and @incidents.row(id) is some(now)
    and now == Incident { ..was, revision: now.revision }
    and now.revision >= was.revision
    and (every other: Text {
      if other != id { @incidents.row(other) == before.incidents.row(other) }
    })
    and every key: (Text, Text) {
      @reports.row(key) == before.reports.row(key) or (key.0 == id and now.revision > was.revision)
    }
}

// What a merge leaves for one service.
spec fn State.merged_report(self, id: Str, from: Str, service: Str) -> Report? {
  kept = @reports.row((id, service))
  moved = @reports.row((from, service)) else return kept
  stays = kept is some(it) and match (it.set_aside_by, moved.set_aside_by) {
    (none, some(_)) => true
    (some(_), none) => it.at_ms == moved.at_ms
    else => it.at_ms <= moved.at_ms
  }

  if stays { kept } else { Report { ..moved, set_aside_by: none } }
}

// If the incident has a report of that service, whether `left` is there and no later, unless that
// report was set aside and `left` counts in the `other`.
spec fn State.has_nothing_before(
  self,
  incident: Str,
  other: Str,
  service: Str,
  left: Report?,
) -> Bool {
  if @reports.row((incident, service)) is some(had) {
    left is some(it)
      and (it.at_ms <= had.at_ms
        or (had.set_aside_by is not none
          and it.set_aside_by is none
          and @reports.row((other, service)) == it))
  }
}

// If the incident has a report of that service which counts, whether `left` has its time, or is an
// earlier report that counts in the `other`.
spec fn State.loses_no_evidence(
  self,
  incident: Str,
  other: Str,
  service: Str,
  left: Report?,
) -> Bool {
  if @reports.row((incident, service)) is some(had) and had.set_aside_by is none {
    left is some(it)
      and (it.at_ms == had.at_ms
        or (it.at_ms < had.at_ms
          and it.set_aside_by is none
          and @reports.row((other, service)) == it))
  }
}
