// Drills into one candidate's later failures, one at a time. Explanations and paths both come from
// here, so they search in the same way.
must only panic explicitly

import ./call_graph { CallGraph }
import ./facts { Anomaly, Edge, Tolerance }
import ./origins { Effort, Finding, Suspect, hardness }
import ./paths { Witness, is_explained, is_plainly_explained }
import ./search { Budget }

// What was learned of one failure. It's only `witnessed` if its own search gave up, and then by a
// path that a list with that tolerance would use.
pub type Evidence = searched(Finding) | witnessed(Witness, Tolerance)

fn Evidence.has_path(self) -> Bool { self is (:searched(:explained(_, _)) | :witnessed(_, _)) }

// Whether all that it says is true.
pub spec fn Evidence.is_true(
  self,
  edges: [Edge],
  origin: Anomaly,
  failure: Anomaly,
  tolerance_ms: Int,
) -> Bool {
  match self {
    :searched(finding) => origins.is_true(edges, origin, failure, finding, tolerance_ms)
    :witnessed(witness, _) => witness.totals.are_witnessed(edges, origin, failure, tolerance_ms)
  }
}

// Whether its search only gave up if it was hard, and it's settled anyway if every path fits.
pub spec fn Evidence.is_thorough(
  self,
  calls: CallGraph,
  origin: Anomaly,
  failure: Anomaly,
  tolerance_ms: Int,
  effort: Effort,
) -> Bool {
  is_hard = hardness(calls, origin, failure) > effort.own_steps
  match self {
    :searched(:undecided) =>
      is_hard and not is_plainly_explained(calls.edges, origin, failure, tolerance_ms)
    :searched(_) => true
    :witnessed(_, _) => is_hard
  }
}

// A candidate, and the searches that have been made from it. The `tolerant` pass only begins once a
// failure needs it.
pub type Drill {
  // All of the incident's, since a list may explain one failure on its way to another.
  pub readonly anomalies: [Anomaly],
  pub readonly origin: Anomaly,
  pub readonly tolerance_ms: Tolerance,
  pub readonly effort: Effort,
  exact: Pass,
  tolerant: Pass? = none,
}

pub fn Drill.new(
  calls: CallGraph,
  anomalies: [Anomaly],
  origin: Anomaly,
  tolerance_ms: Tolerance,
  effort: Effort,
) -> Drill {
  claim result.origin == origin and result.tolerance_ms == tolerance_ms and result.effort == effort
  claim result.anomalies == anomalies and result.is_in(calls)

  Drill {
    anomalies,
    origin,
    tolerance_ms,
    effort,
    exact: Pass(calls, origin, tolerance_ms: 0, effort),
  }
}

// Whether what it has found so far is true of this graph.
pub spec fn Drill.is_in(self, calls: CallGraph) -> Bool {
  @exact.is_for(calls, @anomalies, @origin, 0)
    and if @tolerant is some(pass) { pass.is_for(calls, @anomalies, @origin, @tolerance_ms) }
}

// A path that needs no tolerance is better evidence, so this first does just what it would with
// none.
pub fn Drill.examine(edit self, calls: CallGraph, failure: Anomaly) -> Evidence {
  require failure.at_ms > @origin.at_ms
  proved require @is_in(calls), @anomalies.has(failure)
  claim @is_in(calls) and @anomalies == old @anomalies
  claim @origin == old @origin and @tolerance_ms == old @tolerance_ms and @effort == old @effort
  claim failure.service != @origin.service
  claim result.is_true(calls.edges, @origin, failure, @tolerance_ms)
  claim result.is_thorough(calls, @origin, failure, @tolerance_ms, @effort)
  claim if is_explained(calls.edges, @origin, failure, 0) {
    (result is :searched(:explained(_, _)) and result.is_true(calls.edges, @origin, failure, 0))
      or hardness(calls, @origin, failure) > @effort.own_steps
  }

  exact = @exact.examine(calls, @anomalies, failure, @effort)
  if exact.has_path() or @tolerance_ms == 0 { return exact }

  var tolerant = @tolerant.take() else Pass(calls, @origin, @tolerance_ms, @effort)
  evidence = tolerant.examine(calls, @anomalies, failure, @effort)
  @tolerant = tolerant
  evidence
}

// Returns what `examine` learned of the failure, with the whole path if it only had a witness.
pub fn Drill.retrace(self, calls: CallGraph, failure: Anomaly, take evidence: Evidence) -> Finding {
  proved require @is_in(calls)
  claim match old evidence {
    :searched(finding) => result == finding
    :witnessed(_, _) => result is :explained(_, _)
      and origins.is_true(calls.edges, @origin, failure, result, @tolerance_ms)
  }

  match take evidence {
    :searched(finding) => finding
    :witnessed(witness, 0) => @exact.suspect.retrace(calls, failure, witness, @effort)
    :witnessed(witness, _) => {
      tolerant = @tolerant else panic("only the tolerant pass has such a witness")
      tolerant.suspect.retrace(calls, failure, witness, @effort)
    }
  }
}

// The searches with one tolerance, which share their spare steps. The `witnesses` are only worked
// out once a search gives up.
type Pass { suspect: Suspect, budget: Budget, witnesses: Map<Anomaly, Witness>? = none }

fn Pass.new(calls: CallGraph, origin: Anomaly, tolerance_ms: Tolerance, effort: Effort) -> Pass {
  Pass { suspect: Suspect(calls, origin, tolerance_ms, effort), budget: effort.budget() }
}

spec fn Pass.is_for(
  self,
  calls: CallGraph,
  anomalies: [Anomaly],
  origin: Anomaly,
  tolerance_ms: Int,
) -> Bool {
  @suspect.anomaly == origin
    and @suspect.tolerance_ms == tolerance_ms
    and @suspect.is_in(calls)
    and if @witnesses is some(known) { @suspect.is_backed_by(calls, anomalies, known) }
}

// Searches for the failure, and falls back on a list's paths if that gives up.
fn Pass.examine(
  edit self,
  calls: CallGraph,
  anomalies: [Anomaly],
  failure: Anomaly,
  effort: Effort,
) -> Evidence {
  spec origin = (old @suspect).anomaly
  spec tolerance_ms = (old @suspect).tolerance_ms
  require failure.at_ms > @suspect.anomaly.at_ms
  proved require @is_for(calls, anomalies, @suspect.anomaly, @suspect.tolerance_ms)
  proved require anomalies.has(failure)
  claim @is_for(calls, anomalies, origin, tolerance_ms)
  claim failure.service != origin.service
  claim result.is_true(calls.edges, origin, failure, tolerance_ms)
  claim result.is_thorough(calls, origin, failure, tolerance_ms, effort)

  @budget.own = effort.own_steps
  finding = @suspect.examine(calls, failure, edit @budget)
  if finding is not :undecided { return :searched(finding) }

  known = @witnesses.take() else @suspect.witnesses(calls, anomalies, effort)
  evidence: Evidence = if known.get(failure) is some(witness) {
    :witnessed(witness, @suspect.tolerance_ms)
  } else {
    :searched(:undecided)
  }

  @witnesses = known
  evidence
}
