// Decides which of an incident's failed services could be its origin.
must only panic explicitly

part proofs/origins

import ./arrivals { Arrivals }
import ./call_graph { CallGraph }
import ./facts { Anomaly, Edge, Service, Tolerance, UnixMs, max_edges }
import ./paths {
  Totals, Witness, are_witnesses, end_of, explains, fits, greatest_sum, is_explained, is_route,
  least_sum,
}
import ./path_tree
import ./search { Budget }
import ./tracks { Track, greatest, leads, least, walks_back }
import ./windows { Window }

// How hard one answer tries. These are counts and not times, so the same data gets the same answer.
pub data Effort {
  // Each candidate has this many, however hard the others are. It's enough for any one search that
  // never backs up.
  own_steps: u32 = max_edges,
  spare_steps: u32 = 50_000_000,
  max_windows: Size = 8,
} where max_windows >= 1

// The claims about what's left undecided would say little if this were small.
claim Effort {}.own_steps == 50_000

pub fn Effort.budget(self) -> Budget { Budget { own: @own_steps, spare: @spare_steps } }

// Why no path explains a failure, even with the tolerance. The bounds aren't adjusted by it.
pub type Mismatch =
  | no_path
  | too_soon(Int)  // The quickest path takes this long.
  | too_late(Int)  // No path takes longer than this, though the slowest may take less.
  | no_path_fits

pub type Finding = explained(List<Size>, Totals) | unexplained(Mismatch) | undecided
pub type Verdict = origin | ruled_out(Anomaly, Mismatch) | undecided
pub data Judged { candidate: Anomaly, verdict: Verdict }

// The spec's rule.
pub spec fn qualifies(
  edges: [Edge],
  anomalies: [Anomaly],
  origin: Anomaly,
  tolerance_ms: Int,
) -> Bool {
  every failure in anomalies {
    if failure.at_ms > origin.at_ms { is_explained(edges, origin, failure, tolerance_ms) }
  }
}

// With no tolerance, that's the rule as SPEC.md words it.
pub proof fn no_tolerance_is_exact(edges: [Edge], origin: Anomaly, failure: Anomaly) {
  claim is_explained(edges, origin, failure, 0) == any path: List<Size> {
    is_route(edges, path, origin.service)
      and end_of(edges, path, origin.service) == failure.service
      and least_sum(edges, path) <= failure.at_ms - origin.at_ms <= greatest_sum(edges, path)
  }
}

// A responder can't make a service stop qualifying by widening the tolerance, or by setting other
// failures aside.
pub proof fn controls_lose_no_origin(
  edges: [Edge],
  anomalies: [Anomaly],
  origin: Anomaly,
  tolerance_ms: Int,
  fewer: [Anomaly],
  wider_ms: Int,
) {
  require wider_ms >= tolerance_ms, every it in fewer { anomalies.has(it) }
  claim if qualifies(edges, anomalies, origin, tolerance_ms) {
    qualifies(edges, fewer, origin, wider_ms)
  }
}

// Whether it qualifies whichever paths are taken, so that there's nothing to search for.
pub spec fn plainly_qualifies(
  edges: [Edge],
  anomalies: [Anomaly],
  origin: Anomaly,
  tolerance_ms: Int,
) -> Bool {
  every failure in anomalies {
    if failure.at_ms > origin.at_ms {
      paths.is_plainly_explained(edges, origin, failure, tolerance_ms)
    }
  }
}

// Whether the mismatch is a true reason why the origin doesn't explain a later failure.
pub spec fn is_reason(
  edges: [Edge],
  origin: Anomaly,
  failure: Anomaly,
  mismatch: Mismatch,
  tolerance_ms: Int,
) -> Bool {
  delay_ms = failure.at_ms - origin.at_ms
  delay_ms > 0 and mismatch.is_missed_by(delay_ms, tolerance_ms) and every path: List<Size> {
    if path.size > 0
        and is_route(edges, path, origin.service)
        and end_of(edges, path, origin.service) == failure.service {
      mismatch.holds(delay_ms, least_sum(edges, path), greatest_sum(edges, path), tolerance_ms)
    }
  }
}

spec fn Mismatch.is_missed_by(self, delay_ms: Int, tolerance_ms: Int) -> Bool {
  match self {
    :too_soon(bound_ms) => delay_ms < bound_ms - tolerance_ms
    :too_late(bound_ms) => delay_ms > bound_ms + tolerance_ms
    :no_path | :no_path_fits => true
  }
}

// Whether it's true of a path that has these sums.
spec fn Mismatch.holds(
  self,
  delay_ms: Int,
  least_ms: Int,
  greatest_ms: Int,
  tolerance_ms: Int,
) -> Bool {
  match self {
    :no_path => false
    :too_soon(bound_ms) => bound_ms <= least_ms
    :too_late(bound_ms) => greatest_ms <= bound_ms
    :no_path_fits => not fits(least_ms, greatest_ms, delay_ms, tolerance_ms)
  }
}

// Whether all that the finding says is true.
pub spec fn is_true(
  edges: [Edge],
  origin: Anomaly,
  failure: Anomaly,
  finding: Finding,
  tolerance_ms: Int,
) -> Bool {
  match finding {
    :explained(path, totals) => explains(edges, path, origin, failure, tolerance_ms)
      and is_explained(edges, origin, failure, tolerance_ms)
      and totals.least_ms == least_sum(edges, path)
      and totals.greatest_ms == greatest_sum(edges, path)
    :unexplained(mismatch) => rules_out(edges, origin, failure, mismatch, tolerance_ms)
    :undecided => true
  }
}

pub spec fn rules_out(
  edges: [Edge],
  origin: Anomaly,
  failure: Anomaly,
  mismatch: Mismatch,
  tolerance_ms: Int,
) -> Bool {
  is_reason(edges, origin, failure, mismatch, tolerance_ms)
    and not is_explained(edges, origin, failure, tolerance_ms)
}

// Whether a candidate that's named qualifies, and one that's ruled out doesn't, for a true reason.
pub spec fn is_right(
  edges: [Edge],
  anomalies: [Anomaly],
  candidate: Anomaly,
  verdict: Verdict,
  tolerance_ms: Int,
) -> Bool {
  match verdict {
    :origin => qualifies(edges, anomalies, candidate, tolerance_ms)
    :ruled_out(failure, mismatch) => not qualifies(edges, anomalies, candidate, tolerance_ms)
      and anomalies.has(failure)
      and rules_out(edges, candidate, failure, mismatch, tolerance_ms)
    :undecided => true
  }
}

// The most steps that it takes to tell whether the origin explains a later failure. Edges that the
// origin can't reach add nothing to it, so it's 2 for x and y if x only leads to m, and m to y.
pub spec fn hardness(calls: CallGraph, origin: Anomaly, failure: Anomaly) -> Int {
  claim result >= 0

  if failure.at_ms <= origin.at_ms { return 0 }
  start = calls.nodes.get(origin.service) else return 0
  end = calls.nodes.get(failure.service) else return 0
  walks_back(calls, start, end, [end])
}

// Whether a candidate is too hard to name in this many steps, and no failure that's easy enough for
// an equal part of them rules it out.
pub spec fn is_hard(
  calls: CallGraph,
  anomalies: [Anomaly],
  candidate: Anomaly,
  steps: Int,
  tolerance_ms: Int,
) -> Bool {
  anomalies.sum(failure => hardness(calls, candidate, failure)) > steps
    and has_no_easy_mismatch(calls, anomalies, candidate, steps, tolerance_ms)
}

spec fn has_no_easy_mismatch(
  calls: CallGraph,
  anomalies: [Anomaly],
  candidate: Anomaly,
  steps: Int,
  tolerance_ms: Int,
) -> Bool {
  every failure in anomalies {
    if failure.at_ms > candidate.at_ms {
      is_explained(calls.edges, candidate, failure, tolerance_ms)
        or hardness(calls, candidate, failure)
          > steps / max(anomalies.count(it => it.at_ms > candidate.at_ms), 1)
    }
  }
}

// Gives each failed service a verdict. `anomalies` has one for each service, earliest first, so the
// likeliest origins have the first call on the spare steps.
pub fn judge_all(
  calls: CallGraph,
  anomalies: [Anomaly],
  tolerance_ms: Tolerance,
  effort: Effort,
) -> List<Judged> {
  claim result.map(it => it.candidate) == anomalies
  claim every judged in result {
    is_right(calls.edges, anomalies, judged.candidate, judged.verdict, tolerance_ms)
  }

  claim every judged in result {
    if judged.verdict is :undecided {
      is_hard(calls, anomalies, judged.candidate, effort.own_steps, tolerance_ms)
        and not plainly_qualifies(calls.edges, anomalies, judged.candidate, tolerance_ms)
    }
  }

  failed_at = failure_times(anomalies)
  var budget = effort.budget(), all = List<Judged>()
  for candidate in anomalies {
    budget.own = effort.own_steps
    verdict = Suspect(calls, candidate, tolerance_ms, effort)
      .judge(calls, anomalies, failed_at, edit budget)
    all.push(Judged { candidate, verdict })
  }

  all
}

fn failure_times(anomalies: [Anomaly]) -> Map<Service, UnixMs> {
  Map.of(anomalies, it => (copy it.service, it.at_ms))
}

// A candidate, and when its failure could arrive at each service. That's none if it has no edges.
pub type Suspect {
  pub readonly anomaly: Anomaly,
  pub readonly tolerance_ms: Tolerance,
  arrivals: Arrivals?,
}

pub fn Suspect.new(
  calls: CallGraph,
  anomaly: Anomaly,
  tolerance_ms: Tolerance,
  effort: Effort,
) -> Suspect {
  claim result.anomaly == anomaly and result.tolerance_ms == tolerance_ms and result.is_in(calls)

  arrivals = calls.node_of(anomaly.service).map(node => Arrivals(calls, node, effort.max_windows))
  Suspect { anomaly, tolerance_ms, arrivals }
}

// Whether its arrival windows are those of this graph.
pub spec fn Suspect.is_in(self, calls: CallGraph) -> Bool {
  if @arrivals is some(arrivals) {
    calls.nodes.get(@anomaly.service) == arrivals.ways.origin and arrivals.are_sound(calls)
  } else {
    not calls.nodes.has(@anomaly.service)
  }
}

fn Suspect.judge(
  self,
  calls: CallGraph,
  anomalies: [Anomaly],
  failed_at: Map<Service, UnixMs>,
  edit budget: Budget,
) -> Verdict {
  proved require @is_in(calls)
  claim is_right(calls.edges, anomalies, @anomaly, result, @tolerance_ms)
  claim if result is :undecided {
    is_hard(calls, anomalies, @anomaly, old budget.own, @tolerance_ms)
  }

  claim if result is :undecided {
    not plainly_qualifies(calls.edges, anomalies, @anomaly, @tolerance_ms)
  }

  // Most candidates are ruled out here, with no search.
  for failure in anomalies {
    if failure.at_ms > @anomaly.at_ms and @plain_mismatch(calls, failure) is some(mismatch) {
      proof tracks_settle_it(calls, @anomaly, failure, mismatch, @tolerance_ms)
      return :ruled_out(failure, mismatch)
    }
  }

  own_steps = budget.own
  verdict = @survey(calls, anomalies, failed_at, edit budget).verdict
  if verdict is not :undecided { return verdict }
  @try_to_rule_out(calls, anomalies, own_steps, edit budget)
}

// How far a list's searches got with a suspect. It has a witness for each failure that they
// explained before they came to the verdict.
data Survey { verdict: Verdict, witnesses: Map<Anomaly, Witness> }

// Looks for a path to each later failure, until one has none or its search gives up.
fn Suspect.survey(
  self,
  calls: CallGraph,
  anomalies: [Anomaly],
  failed_at: Map<Service, UnixMs>,
  edit budget: Budget,
) -> Survey {
  proved require @is_in(calls)
  claim is_right(calls.edges, anomalies, @anomaly, result.verdict, @tolerance_ms)
  claim @is_backed_by(calls, anomalies, result.witnesses)
  claim if result.verdict is :undecided {
    anomalies.sum(failure => hardness(calls, @anomaly, failure)) > old budget.own
      and not plainly_qualifies(calls.edges, anomalies, @anomaly, @tolerance_ms)
  }

  // A path to a late failure often explains earlier ones on its way, so those come last.
  spec own_steps = budget.own
  var witnesses = path_tree.explained_by(calls, @anomaly, anomalies, @tolerance_ms)
  for at, failure in reverse anomalies {
    invariant budget.own >= own_steps - anomalies[at..].sum(it => hardness(calls, @anomaly, it))

    if failure.at_ms <= @anomaly.at_ms or witnesses.has(failure) { continue }
    match @examine(calls, failure, edit budget) {
      :explained(path, _) => paths.add_explained(
        calls.edges,
        path,
        @anomaly,
        failure,
        failed_at,
        @tolerance_ms,
        edit witnesses,
      )
      :unexplained(mismatch) => return Survey { verdict: :ruled_out(failure, mismatch), witnesses }
      :undecided => return Survey { verdict: :undecided, witnesses }
    }
  }

  Survey { verdict: :origin, witnesses }
}

// Whether the witnesses are true, and there's one for each later failure that every path fits.
pub spec fn Suspect.is_backed_by(
  self,
  calls: CallGraph,
  anomalies: [Anomaly],
  explained: Map<Anomaly, Witness>,
) -> Bool {
  are_witnesses(calls.edges, @anomaly, explained, @tolerance_ms) and every it in anomalies {
    if it.at_ms > @anomaly.at_ms
        and paths.is_plainly_explained(calls.edges, @anomaly, it, @tolerance_ms) {
      explained.has(it)
    }
  }
}

// Returns the paths by which a list would name the suspect, which a search for just one failure may
// miss. No list has more steps left for it than this has, and more steps never change the path that
// a search finds. So if a list names it, there's a witness for each later failure.
pub fn Suspect.witnesses(
  self,
  calls: CallGraph,
  anomalies: [Anomaly],
  effort: Effort,
) -> Map<Anomaly, Witness> {
  proved require @is_in(calls)
  claim @is_backed_by(calls, anomalies, result)

  var budget = effort.budget()
  @survey(calls, anomalies, failure_times(anomalies), edit budget).witnesses
}

// Finds the path that one of those stands for again.
pub fn Suspect.retrace(
  self,
  calls: CallGraph,
  failure: Anomaly,
  witness: Witness,
  effort: Effort,
) -> Finding {
  proved require @is_in(calls)
  claim result is :explained(_, _)
    and is_true(calls.edges, @anomaly, failure, result, @tolerance_ms)

  path = match witness.source {
    :tree => path_tree.path_between(calls, @anomaly.service, failure.service)
      else panic("the tree has a path to each of its witnesses")
    :search_for(toward) => @path_on_the_way(calls, failure, toward, effort)
  }

  @checked(calls, failure, path)
}

// Repeats the search for `toward`, and returns its path as far as the failure.
fn Suspect.path_on_the_way(
  self,
  calls: CallGraph,
  failure: Anomaly,
  toward: Anomaly,
  effort: Effort,
) -> List<Size> {
  proved require @is_in(calls)

  if toward.at_ms <= @anomaly.at_ms { panic("only later failures are searched for") }
  var budget = effort.budget()
  :explained(path, _) = @examine(calls, toward, edit budget)
    else panic("more steps never change the path that a search finds")
  end = path.find_where(id => calls.edges.get(id)?.to == failure.service)
    else panic("a witness's path passes its failure")
  copy path[..end + 1]
}

// Once a search has given up, the suspect can't be named. But another failure may still rule it
// out, so each gets an equal part of `steps`. Short delays are the easiest to settle, so they may
// also use spare steps, until one of them gives up.
fn Suspect.try_to_rule_out(
  self,
  calls: CallGraph,
  anomalies: [Anomaly],
  steps: u32,
  edit budget: Budget,
) -> Verdict {
  proved require @is_in(calls)
  claim result is not :origin and is_right(calls.edges, anomalies, @anomaly, result, @tolerance_ms)
  claim if result is :undecided {
    has_no_easy_mismatch(calls, anomalies, @anomaly, steps, @tolerance_ms)
  }

  later_count = anomalies.count(it => it.at_ms > @anomaly.at_ms)
  var has_given_up = false
  for failure in anomalies {
    if failure.at_ms <= @anomaly.at_ms { continue }
    budget.own = u32(steps / later_count)
    var own_only = Budget { own: budget.own, spare: 0 }
    edit allowed = if has_given_up { own_only } else { budget }
    match @examine(calls, failure, edit allowed) {
      :explained(_, _) => {}
      :unexplained(mismatch) => return :ruled_out(failure, mismatch)
      :undecided => has_given_up = true
    }
  }

  :undecided
}

// Returns what the arrival windows alone have against the failure.
fn Suspect.plain_mismatch(self, calls: CallGraph, failure: Anomaly) -> Mismatch? {
  require failure.at_ms > @anomaly.at_ms
  proved require @is_in(calls)
  claim if result is some(mismatch) {
    holds_of_tracks(calls, @anomaly, failure, mismatch, @tolerance_ms)
      and mismatch.is_missed_by(failure.at_ms - @anomaly.at_ms, @tolerance_ms)
  }

  claim failure.service != @anomaly.service

  if failure.service == @anomaly.service { panic("a service has one anomaly in an incident") }
  arrivals = @arrivals else return :no_path
  windows = arrivals.at(calls.node_of(failure.service) else return :no_path)
  first = windows.min_by(it => it.first_ms) else return :no_path
  last = windows.max_by(it => it.last_ms) else return :no_path

  wanted = @delays_to(failure)
  if wanted.last_ms < first.first_ms { return :too_soon(first.first_ms) }
  if wanted.first_ms > last.last_ms { return :too_late(last.last_ms) }
  if windows.any(it => it.overlaps(wanted)) { none } else { :no_path_fits }
}

// What the failure's delay may really have been. A path fits if it allows any of these, so the
// tolerance counts once however many edges it has.
fn Suspect.delays_to(self, failure: Anomaly) -> Window {
  require failure.at_ms > @anomaly.at_ms

  delay_ms = failure.at_ms - @anomaly.at_ms
  Window { first_ms: max(delay_ms - @tolerance_ms, 0), last_ms: delay_ms + @tolerance_ms }
}

pub fn Suspect.examine(self, calls: CallGraph, failure: Anomaly, edit budget: Budget) -> Finding {
  require failure.at_ms > @anomaly.at_ms
  proved require @is_in(calls)
  claim is_true(calls.edges, @anomaly, failure, result, @tolerance_ms)
  claim budget.own >= old budget.own - hardness(calls, @anomaly, failure)
  claim if result is :undecided { hardness(calls, @anomaly, failure) > old budget.own }
  claim failure.service != @anomaly.service

  if @plain_mismatch(calls, failure) is some(mismatch) {
    proof tracks_settle_it(calls, @anomaly, failure, mismatch, @tolerance_ms)
    return :unexplained(mismatch)
  }

  arrivals = @arrivals else panic("a service with no edges has no path")
  target = calls.node_of(failure.service) else panic("a service with no edges has no path")
  match search.find_path(calls, arrivals, target, @delays_to(failure), edit budget) {
    :found(path) => @checked(calls, failure, path)
    :impossible => :unexplained(:no_path_fits)
    :gave_up => :undecided
  }
}

fn Suspect.checked(self, calls: CallGraph, failure: Anomaly, take path: List<Size>) -> Finding {
  claim result is :explained(_, _)
    and is_true(calls.edges, @anomaly, failure, result, @tolerance_ms)

  totals = paths.check(calls.edges, path, @anomaly, failure, @tolerance_ms)
  :explained(path, totals else panic("a path was proposed that doesn't fit"))
}
