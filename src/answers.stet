// What responders are told about an incident. These records are sent as JSON, and cached as it.
import json { Json }
import ./call_graph { CallGraph }
import ./facts { Anomaly, Edge, Service, UnixMs, max_edges }
import ./origins { Effort, Finding, Suspect, qualifies }
import ./paths { Totals }

// A candidate is only asked to explain `later_failures`. If it has `earlier_failures`, it can't be
// the cause of the whole incident.
pub data Candidate {
  service: Service,
  at_ms: UnixMs,
  earlier_failures: Int,
  later_failures: Int,
  ruled_out_by: LaterFailure? = none,
}

pub type Outcome = explained | no_path | too_soon | too_late | no_path_fits | undecided

// How one failure stands with a candidate. If it's explained, `least_ms` and `greatest_ms` are its
// path's totals. If it's too soon or too late, one of them is the bound that it missed.
pub data LaterFailure {
  service: Text,
  delay_ms: Int,
  outcome: Outcome,
  least_ms: Int? = none,
  greatest_ms: Int? = none,
}

// Each failed service is in one of these lists, which are earliest first.
pub data OriginList is Json {
  is_complete: Bool,
  origins: List<Candidate>,
  undecided: List<Candidate>,
  ruled_out: List<Candidate>,
}

pub fn origin_list(take edges: List<Edge>, anomalies: [Anomaly], effort: Effort) -> OriginList {
  require edges.size <= max_edges
  claim every named in result.origins {
    anomalies.has(named.anomaly()) and qualifies(old edges, anomalies, named.anomaly())
  }

  claim result.origins.size + result.undecided.size + result.ruled_out.size == anomalies.size
  claim result.is_complete == result.undecided.is_empty()

  var named = List<Candidate>(), undecided = List<Candidate>(), ruled_out = List<Candidate>()
  for judged in origins.judge_all(CallGraph(edges), anomalies, effort) {
    listed = candidate(judged.candidate, anomalies)
    match judged.verdict {
      :origin => named.push(listed)
      :undecided => undecided.push(listed)
      :ruled_out(failure, mismatch) => {
        ruled_out_by = later_failure(judged.candidate, failure, :unexplained(mismatch))
        ruled_out.push(Candidate { ..listed, ruled_out_by })
      }
    }
  }

  OriginList { is_complete: undecided.is_empty(), origins: named, undecided, ruled_out }
}

pub type Standing = origin | ruled_out | undecided

// Why one candidate qualifies or doesn't. `failures` has every later one, earliest first.
pub data Explanation is Json {
  candidate: Candidate,
  standing: Standing,
  failures: List<LaterFailure>,
}

pub fn explanation(
  take edges: List<Edge>,
  anomalies: [Anomaly],
  origin: Anomaly,
  effort: Effort,
) -> Explanation {
  require edges.size <= max_edges
  claim if result.standing is :origin { qualifies(old edges, anomalies, origin) }

  calls = CallGraph(edges)
  suspect = Suspect(calls, origin, effort)
  var budget = effort.budget()
  var standing = Standing.origin, failures = List<LaterFailure>()
  for failure in anomalies {
    if failure.at_ms <= origin.at_ms { continue }
    budget.own = effort.own_steps
    finding = suspect.examine(calls, failure, edit budget)
    match finding {
      :explained(_, _) => {}
      :unexplained(_) => standing = :ruled_out
      :undecided => if standing is :origin { standing = :undecided }
    }

    failures.push(later_failure(origin, failure, finding))
  }

  Explanation { candidate: candidate(origin, anomalies), standing, failures }
}

// The path that explains one failure, in order. It's empty if the failure isn't explained.
pub data Trail is Json { failure: LaterFailure, path: List<Edge> }

pub fn trail(take edges: List<Edge>, origin: Anomaly, failure: Anomaly, effort: Effort) -> Trail {
  require edges.size <= max_edges, failure.at_ms > origin.at_ms

  calls = CallGraph(edges)
  var budget = effort.budget()
  finding = Suspect(calls, origin, effort).examine(calls, failure, edit budget)
  path: List<Edge> = if finding is :explained(ids, _) { ids.map(id => calls.edges[id]) } else { [] }
  Trail { failure: later_failure(origin, failure, finding), path }
}

fn Candidate.anomaly(self) -> Anomaly { Anomaly { service: @service, at_ms: @at_ms } }

fn candidate(anomaly: Anomaly, all: [Anomaly]) -> Candidate {
  Candidate {
    service: anomaly.service,
    at_ms: anomaly.at_ms,
    earlier_failures: all.count(it => it.at_ms < anomaly.at_ms),
    later_failures: all.count(it => it.at_ms > anomaly.at_ms),
  }
}

fn later_failure(origin: Anomaly, failure: Anomaly, finding: Finding) -> LaterFailure {
  delay_ms = failure.at_ms - origin.at_ms
  open = LaterFailure { service: failure.service, delay_ms, outcome: :undecided }
  match finding {
    :explained(_, Totals { least_ms, greatest_ms }) => LaterFailure {
      ..open,
      outcome: :explained,
      least_ms,
      greatest_ms,
    }
    :unexplained(:no_path) => LaterFailure { ..open, outcome: :no_path }
    :unexplained(:too_soon(least_ms)) => LaterFailure { ..open, outcome: :too_soon, least_ms }
    :unexplained(:too_late(greatest_ms)) => LaterFailure { ..open, outcome: :too_late, greatest_ms }
    :unexplained(:no_path_fits) => LaterFailure { ..open, outcome: :no_path_fits }
    :undecided => open
  }
}
