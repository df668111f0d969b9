// Decides which of an incident's failed services could be its origin.
import ./arrivals { Arrivals }
import ./call_graph { CallGraph }
import ./facts { Anomaly, Edge, Service, UnixMs, max_edges }
import ./paths { Totals, explains, is_explained }
import ./search { Budget }

// How hard one answer tries. These are counts and not times, so the same data gets the same answer.
pub data Effort {
  // Each candidate has this many, however hard the others are. It's enough for any one search that
  // never backs up.
  own_steps: u32 = max_edges,
  spare_steps: u32 = 50_000_000,
  max_windows: Size = 8,
}

pub fn Effort.budget(self) -> Budget { Budget { own: @own_steps, spare: @spare_steps } }

// Why no path explains a failure.
pub type Mismatch =
  | no_path
  | too_soon(Int)  // The quickest path takes this long.
  | too_late(Int)  // No path takes longer than this, though the slowest may take less.
  | no_path_fits

pub type Finding = explained(List<Size>, Totals) | unexplained(Mismatch) | undecided
pub type Verdict = origin | ruled_out(Anomaly, Mismatch) | undecided
pub data Judged { candidate: Anomaly, verdict: Verdict }

// The spec's rule.
pub spec fn qualifies(edges: [Edge], anomalies: [Anomaly], origin: Anomaly) -> Bool {
  every failure in anomalies {
    if failure.at_ms > origin.at_ms { is_explained(edges, origin, failure) }
  }
}

// Gives each failed service a verdict. `anomalies` has one for each service, earliest first, so the
// likeliest origins have the first call on the spare steps.
pub fn judge_all(calls: CallGraph, anomalies: [Anomaly], effort: Effort) -> List<Judged> {
  claim result.map(it => it.candidate) == anomalies
  claim every judged in result {
    if judged.verdict is :origin { qualifies(calls.edges, anomalies, judged.candidate) }
  }

  failed_at = Map.of(anomalies, it => (copy it.service, it.at_ms))
  var budget = effort.budget(), all = List<Judged>()
  for candidate in anomalies {
    budget.own = effort.own_steps
    verdict = Suspect(calls, candidate, effort).judge(calls, anomalies, failed_at, edit budget)
    all.push(Judged { candidate, verdict })
  }

  all
}

// A candidate, and when its failure could arrive at each service. That's none if it has no edges.
pub type Suspect { pub readonly anomaly: Anomaly, arrivals: Arrivals? }

pub fn Suspect.new(calls: CallGraph, anomaly: Anomaly, effort: Effort) -> Suspect {
  claim result.anomaly == anomaly

  arrivals = calls.node_of(anomaly.service).map(node => Arrivals(calls, node, effort.max_windows))
  Suspect { anomaly, arrivals }
}

fn Suspect.judge(
  self,
  calls: CallGraph,
  anomalies: [Anomaly],
  failed_at: Map<Service, UnixMs>,
  edit budget: Budget,
) -> Verdict {
  claim if result is :origin { qualifies(calls.edges, anomalies, @anomaly) }

  // Most candidates are ruled out here, with no search.
  for failure in anomalies {
    if failure.at_ms > @anomaly.at_ms and @plain_mismatch(calls, failure) is some(mismatch) {
      return :ruled_out(failure, mismatch)
    }
  }

  // A path to a late failure often explains earlier ones on its way, so those come last.
  own_steps = budget.own
  var explained = Set<Anomaly>()
  for failure in reverse anomalies {
    invariant every done in explained { is_explained(calls.edges, @anomaly, done) }

    if failure.at_ms <= @anomaly.at_ms or explained.has(failure) { continue }
    match @examine(calls, failure, edit budget) {
      :explained(path, _) =>
        paths.add_explained(calls.edges, path, @anomaly, failed_at, edit explained)
      :unexplained(mismatch) => return :ruled_out(failure, mismatch)
      :undecided => return @try_to_rule_out(calls, anomalies, own_steps, edit budget)
    }
  }

  :origin
}

// Once a search has given up, the suspect can't be named. But another failure may still rule it
// out, so each gets an equal part of `steps`. Short delays are the easiest to settle, so they may
// also use spare steps, until one of them gives up.
fn Suspect.try_to_rule_out(
  self,
  calls: CallGraph,
  anomalies: [Anomaly],
  steps: u32,
  edit budget: Budget,
) -> Verdict {
  claim result is not :origin

  later_count = anomalies.count(it => it.at_ms > @anomaly.at_ms)
  var has_given_up = false
  for failure in anomalies {
    if failure.at_ms <= @anomaly.at_ms { continue }
    budget.own = u32(steps / later_count)
    var own_only = Budget { own: budget.own, spare: 0 }
    edit allowed = if has_given_up { own_only } else { budget }
    match @examine(calls, failure, edit allowed) {
      :explained(_, _) => {}
      :unexplained(mismatch) => return :ruled_out(failure, mismatch)
      :undecided => has_given_up = true
    }
  }

  :undecided
}

// Returns what the arrival windows alone have against the failure.
fn Suspect.plain_mismatch(self, calls: CallGraph, failure: Anomaly) -> Mismatch? {
  arrivals = @arrivals else return :no_path
  windows = arrivals.at(calls.node_of(failure.service) else return :no_path)
  (some(first), some(last)) = (windows.first(), windows.last()) else return :no_path

  delay_ms = failure.at_ms - @anomaly.at_ms
  if delay_ms < first.first_ms { return :too_soon(first.first_ms) }
  if delay_ms > last.last_ms { return :too_late(last.last_ms) }
  if windows.any(it => it.first_ms <= delay_ms <= it.last_ms) { none } else { :no_path_fits }
}

pub fn Suspect.examine(self, calls: CallGraph, failure: Anomaly, edit budget: Budget) -> Finding {
  require failure.at_ms > @anomaly.at_ms
  claim if result is :explained(path, totals) {
    explains(calls.edges, path, @anomaly, failure)
      and is_explained(calls.edges, @anomaly, failure)
      and totals.least_ms == paths.least_sum(calls.edges, path)
      and totals.greatest_ms == paths.greatest_sum(calls.edges, path)
  }

  if @plain_mismatch(calls, failure) is some(mismatch) { return :unexplained(mismatch) }
  arrivals = @arrivals else panic("a service with no edges has no path")
  target = calls.node_of(failure.service) else panic("a service with no edges has no path")
  match search.find_path(arrivals, target, failure.at_ms - @anomaly.at_ms, edit budget) {
    :found(path) => {
      totals = paths.check(calls.edges, path, @anomaly, failure)
      :explained(path, totals else panic("the search proposed a path that doesn't fit"))
    }
    :impossible => :unexplained(:no_path_fits)
    :gave_up => :undecided
  }
}
