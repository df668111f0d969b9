// What responders are told about an incident. These records are sent as JSON, and cached as it.
must only panic explicitly

import json { Json }
import ./call_graph { CallGraph }
import ./drill { Drill }
import ./facts { Anomaly, Edge, Service, SetAside, Tolerance, UnixMs, max_edges }
import ./origins { Effort, Finding, hardness, is_hard, qualifies, rules_out }
import ./paths { Totals, explains, greatest_sum, least_sum }

// A candidate is only asked to explain `later_failures`. If it has `earlier_failures`, it can't be
// the cause of the whole incident, unless the times are off. It `may_be_first` if none of those
// came more than the tolerance before it.
pub data Candidate {
  service: Service,
  at_ms: UnixMs,
  earlier_failures: Int,
  later_failures: Int,
  may_be_first: Bool,
  ruled_out_by: LaterFailure? = none,
}

pub type Outcome = explained | no_path | too_soon | too_late | no_path_fits | undecided

// How one failure stands with a candidate. If it's explained, `least_ms` and `greatest_ms` are its
// path's totals. If it's too soon or too late, one of them is the bound that it missed.
pub data LaterFailure {
  service: Text,
  delay_ms: Int,
  outcome: Outcome,
  least_ms: Int? = none,
  greatest_ms: Int? = none,
}

// Whether all that's said of a later failure is true.
pub spec fn LaterFailure.is_true(
  self,
  edges: [Edge],
  origin: Anomaly,
  failure: Anomaly,
  tolerance_ms: Int,
) -> Bool {
  @service == failure.service
    and @delay_ms == failure.at_ms - origin.at_ms
    and match (@outcome, @least_ms, @greatest_ms) {
      (:explained, some(least_ms), some(greatest_ms)) => any path: List<Size> {
        explains(edges, path, origin, failure, tolerance_ms)
          and least_sum(edges, path) == least_ms
          and greatest_sum(edges, path) == greatest_ms
      }
      (:no_path, none, none) => rules_out(edges, origin, failure, :no_path, tolerance_ms)
      (:too_soon, some(least_ms), none) =>
        rules_out(edges, origin, failure, :too_soon(least_ms), tolerance_ms)
      (:too_late, none, some(greatest_ms)) =>
        rules_out(edges, origin, failure, :too_late(greatest_ms), tolerance_ms)
      (:no_path_fits, none, none) => rules_out(edges, origin, failure, :no_path_fits, tolerance_ms)
      (:undecided, none, none) => true
      else => false
    }
}

// Whether it's settled if that's easy or every path fits, and only needs the tolerance if no path
// that's easy to find fits without it.
pub spec fn LaterFailure.is_thorough(
  self,
  calls: CallGraph,
  origin: Anomaly,
  failure: Anomaly,
  tolerance_ms: Int,
  effort: Effort,
) -> Bool {
  is_hard_to_find = hardness(calls, origin, failure) > effort.own_steps
  (if @outcome is :undecided {
    is_hard_to_find and not paths.is_plainly_explained(calls.edges, origin, failure, tolerance_ms)
  })
    and if paths.is_explained(calls.edges, origin, failure, 0) {
      @fits_exactly() or is_hard_to_find
    }
}

spec fn LaterFailure.fits_exactly(self) -> Bool {
  @outcome is :explained
    and @least_ms is some(least_ms)
    and @greatest_ms is some(greatest_ms)
    and least_ms <= @delay_ms <= greatest_ms
}

spec fn LaterFailure.is_mismatch(self) -> Bool { @outcome is not (:explained | :undecided) }

// Whether it describes one of the failed services.
spec fn Candidate.is_among(self, anomalies: [Anomaly], tolerance_ms: Int) -> Bool {
  anomalies.has(@anomaly())
    and @earlier_failures == anomalies.count(it => it.at_ms < @at_ms)
    and @later_failures == anomalies.count(it => it.at_ms > @at_ms)
    and @may_be_first == every it in anomalies { @at_ms - it.at_ms <= tolerance_ms }
}

// Each stored failure is in one of these lists, which are earliest first. If `reports_refused`,
// others weren't stored, because the incident or the server was full.
pub data OriginList is Json {
  is_complete: Bool,
  reports_refused: Bool,
  tolerance_ms: Tolerance,
  origins: List<Candidate>,
  undecided: List<Candidate>,
  ruled_out: List<Candidate>,
  set_aside: List<SetAside>,
}

// Whether each of these failures is listed once, and all that's said of it is true.
pub spec fn OriginList.is_true(self, edges: [Edge], anomalies: [Anomaly]) -> Bool {
  are_named_rightly(@origins, edges, anomalies, @tolerance_ms)
    and are_ruled_out_rightly(@ruled_out, edges, anomalies, @tolerance_ms)
    and (every it in @undecided { it.is_among(anomalies, @tolerance_ms) })
    and (every failed in anomalies {
      lists(@origins, failed) or lists(@undecided, failed) or lists(@ruled_out, failed)
    })
    and @origins.size + @undecided.size + @ruled_out.size == anomalies.size
    and @is_complete == (@undecided.is_empty() and not @reports_refused)
}

spec fn are_named_rightly(
  named: [Candidate],
  edges: [Edge],
  anomalies: [Anomaly],
  tolerance_ms: Int,
) -> Bool {
  every it in named {
    it.is_among(anomalies, tolerance_ms) and qualifies(edges, anomalies, it.anomaly(), tolerance_ms)
  }
}

spec fn are_ruled_out_rightly(
  ruled_out: [Candidate],
  edges: [Edge],
  anomalies: [Anomaly],
  tolerance_ms: Int,
) -> Bool {
  every it in ruled_out {
    it.is_among(anomalies, tolerance_ms)
      and not qualifies(edges, anomalies, it.anomaly(), tolerance_ms)
      and it.ruled_out_by is some(reason)
      and reason.is_mismatch()
      and any failure in anomalies { reason.is_true(edges, it.anomaly(), failure, tolerance_ms) }
  }
}

spec fn lists(candidates: [Candidate], failed: Anomaly) -> Bool {
  any it in candidates { it.anomaly() == failed }
}

// `anomalies` are the failures that aren't set aside. The others are only listed.
pub fn origin_list(
  take edges: List<Edge>,
  anomalies: [Anomaly],
  set_aside: [SetAside],
  reports_refused: Bool,
  tolerance_ms: Tolerance,
  effort: Effort,
) -> OriginList {
  require edges.size <= max_edges
  claim result.is_true(old edges, anomalies)
  claim result.reports_refused == reports_refused and result.tolerance_ms == tolerance_ms
  claim result.set_aside == set_aside

  // Every service that qualifies is named, unless the list says that it's incomplete.
  claim every failed in anomalies {
    if qualifies(old edges, anomalies, failed, tolerance_ms) {
      lists(result.origins, failed) or (lists(result.undecided, failed) and not result.is_complete)
    }
  }

  // None that's easy to settle is undecided, however hard the others are.
  claim every it in result.undecided {
    is_hard(CallGraph(old edges), anomalies, it.anomaly(), effort.own_steps, tolerance_ms)
  }

  // Nor is one that qualifies whichever paths are taken, however many and long they are.
  claim every it in result.undecided {
    not origins.plainly_qualifies(old edges, anomalies, it.anomaly(), tolerance_ms)
  }

  calls = CallGraph(edges)
  all = origins.judge_all(calls, anomalies, tolerance_ms, effort)
  var named = List<Candidate>(), undecided = List<Candidate>(), ruled_out = List<Candidate>()
  for at, judged in all {
    invariant named.size + undecided.size + ruled_out.size == at

    // All that's been said so far is true.
    invariant are_named_rightly(named, calls.edges, anomalies, tolerance_ms)
    invariant are_ruled_out_rightly(ruled_out, calls.edges, anomalies, tolerance_ms)

    invariant every failed in anomalies[..at] {
      lists(named, failed) or lists(undecided, failed) or lists(ruled_out, failed)
    }

    listed = candidate(judged.candidate, anomalies, tolerance_ms)
    match judged.verdict {
      :origin => named.push(listed)
      :undecided => undecided.push(listed)
      :ruled_out(failure, mismatch) => {
        ruled_out_by = describe(judged.candidate, failure, :unexplained(mismatch))
        ruled_out.push(Candidate { ..listed, ruled_out_by })
      }
    }
  }

  is_complete = undecided.is_empty() and not reports_refused
  OriginList {
    is_complete,
    reports_refused,
    tolerance_ms,
    origins: named,
    undecided,
    ruled_out,
    set_aside: copy set_aside,
  }
}

pub type Standing = origin | ruled_out | undecided

// Why one candidate qualifies or doesn't. `failures` has every later one, earliest first.
pub data Explanation is Json {
  candidate: Candidate,
  standing: Standing,
  tolerance_ms: Tolerance,
  failures: List<LaterFailure>,
}

pub spec fn Explanation.is_true(
  self,
  edges: [Edge],
  anomalies: [Anomaly],
  origin: Anomaly,
) -> Bool {
  @candidate.anomaly() == origin
    and (if anomalies.has(origin) { @candidate.is_among(anomalies, @tolerance_ms) })
    and tell_of(
      @failures,
      edges,
      origin,
      anomalies.filter(it => it.at_ms > origin.at_ms),
      @tolerance_ms,
    )
    and @standing == standing_of(@failures)
    and (if @standing is :origin { qualifies(edges, anomalies, origin, @tolerance_ms) })
    and (if @standing is :ruled_out { not qualifies(edges, anomalies, origin, @tolerance_ms) })
}

spec fn tell_of(
  told: [LaterFailure],
  edges: [Edge],
  origin: Anomaly,
  later: [Anomaly],
  tolerance_ms: Int,
) -> Bool {
  told.size == later.size
    and every i, failure in later { told[i].is_true(edges, origin, failure, tolerance_ms) }
}

spec fn standing_of(told: [LaterFailure]) -> Standing {
  if any it in told { it.is_mismatch() } { return :ruled_out }
  if any it in told { it.outcome is :undecided } { :undecided } else { :origin }
}

pub fn explanation(
  take edges: List<Edge>,
  anomalies: [Anomaly],
  origin: Anomaly,
  tolerance_ms: Tolerance,
  effort: Effort,
) -> Explanation {
  require edges.size <= max_edges
  spec later = anomalies.filter(it => it.at_ms > origin.at_ms)
  claim result.is_true(old edges, anomalies, origin) and result.tolerance_ms == tolerance_ms
  claim every i, told in result.failures {
    later.get(i) is some(failure)
      and told.is_thorough(CallGraph(old edges), origin, failure, tolerance_ms, effort)
  }

  calls = CallGraph(edges)
  failures = explain_each(calls, anomalies, origin, tolerance_ms, effort)
  standing: Standing = if failures.any(it => it.outcome is not (:explained | :undecided)) {
    :ruled_out
  } else if failures.any(it => it.outcome is :undecided) {
    :undecided
  } else {
    :origin
  }

  Explanation {
    candidate: candidate(origin, anomalies, tolerance_ms),
    standing,
    tolerance_ms,
    failures,
  }
}

// Tells of each failure that came after the origin's.
fn explain_each(
  calls: CallGraph,
  anomalies: [Anomaly],
  origin: Anomaly,
  tolerance_ms: Tolerance,
  effort: Effort,
) -> List<LaterFailure> {
  spec later = anomalies.filter(it => it.at_ms > origin.at_ms)
  claim tell_of(result, calls.edges, origin, later, tolerance_ms)
  claim every i, told in result {
    later.get(i) is some(failure) and told.is_thorough(calls, origin, failure, tolerance_ms, effort)
  }

  var drill = Drill(calls, anomalies, origin, tolerance_ms, effort), failures = List<LaterFailure>()
  to_explain = anomalies.filter(it => it.at_ms > origin.at_ms)
  for at, failure in to_explain {
    invariant drill.is_in(calls)
    invariant tell_of(failures, calls.edges, origin, to_explain[..at], tolerance_ms)
    invariant every i, told in failures {
      told.is_thorough(calls, origin, to_explain[i], tolerance_ms, effort)
    }

    failures.push(match drill.examine(calls, failure) {
      :searched(finding) => describe(origin, failure, finding)
      :witnessed(witness, _) => describe(origin, failure, :undecided).explained_by(witness.totals)
    })
  }

  failures
}

// The path that explains one failure, in order. It's empty if the failure isn't explained.
pub data Trail is Json { failure: LaterFailure, tolerance_ms: Tolerance, path: List<Edge> }

pub spec fn Trail.is_true(self, edges: [Edge], origin: Anomaly, failure: Anomaly) -> Bool {
  @failure.is_true(edges, origin, failure, @tolerance_ms)
    and if @failure.outcome is :explained {
      (every edge in @path { edges.has(edge) })
        and joins(@path, origin.service, failure.service)
        and @failure.least_ms is some(least_ms)
        and least_ms == @path.sum(it => it.least_ms)
        and @failure.greatest_ms is some(greatest_ms)
        and greatest_ms == @path.sum(it => it.greatest_ms)
        and least_ms - @tolerance_ms <= failure.at_ms - origin.at_ms <= greatest_ms + @tolerance_ms
    } else {
      @path.is_empty()
    }
}

// Whether the edges lead from one service to the other, in order, and visit none twice.
spec fn joins(path: [Edge], from: Str, to: Str) -> Bool {
  path.size > 0
    and path[0].from == from
    and path[path.size - 1].to == to
    and (every i in 1..path.size { path[i].from == path[i - 1].to })
    and path.all_distinct(it => it.to)
    and every edge in path { edge.to != from }
}

// `anomalies` are all of the incident's, since a list may explain this one on its way to another.
pub fn trail(
  take edges: List<Edge>,
  anomalies: [Anomaly],
  origin: Anomaly,
  failure: Anomaly,
  tolerance_ms: Tolerance,
  effort: Effort,
) -> Trail {
  require edges.size <= max_edges, failure.at_ms > origin.at_ms, anomalies.has(failure)
  claim result.is_true(old edges, origin, failure) and result.tolerance_ms == tolerance_ms
  claim result.failure.is_thorough(CallGraph(old edges), origin, failure, tolerance_ms, effort)

  calls = CallGraph(edges)
  var drill = Drill(calls, anomalies, origin, tolerance_ms, effort)
  evidence = drill.examine(calls, failure)
  finding = drill.retrace(calls, failure, evidence)
  path: List<Edge> = if finding is :explained(ids, _) { edges_at(calls.edges, ids) } else { [] }
  Trail { failure: describe(origin, failure, finding), tolerance_ms, path }
}

fn edges_at(edges: [Edge], ids: [Size]) -> List<Edge> {
  proved require every id in ids { id < edges.size }
  claim result.size == ids.size and every i, id in ids { result[i] == edges[id] }
  claim result.sum(it => it.least_ms) == least_sum(edges, ids)
  claim result.sum(it => it.greatest_ms) == greatest_sum(edges, ids)

  ids.map(id => edges[id])
}

fn Candidate.anomaly(self) -> Anomaly { Anomaly { service: @service, at_ms: @at_ms } }

fn candidate(anomaly: Anomaly, all: [Anomaly], tolerance_ms: Tolerance) -> Candidate {
  Candidate {
    service: anomaly.service,
    at_ms: anomaly.at_ms,
    earlier_failures: all.count(it => it.at_ms < anomaly.at_ms),
    later_failures: all.count(it => it.at_ms > anomaly.at_ms),
    may_be_first: not all.any(it => it.at_ms + tolerance_ms < anomaly.at_ms),
  }
}

fn describe(origin: Anomaly, failure: Anomaly, finding: Finding) -> LaterFailure {
  delay_ms = failure.at_ms - origin.at_ms
  open = LaterFailure { service: failure.service, delay_ms, outcome: :undecided }
  match finding {
    :explained(_, totals) => open.explained_by(totals)
    :unexplained(:no_path) => LaterFailure { ..open, outcome: :no_path }
    :unexplained(:too_soon(least_ms)) => LaterFailure { ..open, outcome: :too_soon, least_ms }
    :unexplained(:too_late(greatest_ms)) => LaterFailure { ..open, outcome: :too_late, greatest_ms }
    :unexplained(:no_path_fits) => LaterFailure { ..open, outcome: :no_path_fits }
    :undecided => open
  }
}

fn LaterFailure.explained_by(self, totals: Totals) -> LaterFailure {
  Totals { least_ms, greatest_ms } = totals
  LaterFailure { ..self, outcome: :explained, least_ms, greatest_ms }
}

// The cache keeps answers as JSON, and gives back what it was given.
pub proof fn answers_read_back(list: OriginList, why: Explanation) {
  claim json.try_decode<OriginList>(json.encode(list)) == list
  claim json.try_decode<Explanation>(json.encode(why)) == why
}
