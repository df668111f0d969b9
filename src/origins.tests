import random
import ./model {
  all_sums, allows, edge, failed, is_origin, knot, random_anomalies, random_edges, spread,
  tolerances, wide_edges,
}

fn verdicts(
  edges: [Edge],
  anomalies: [Anomaly],
  effort: Effort = Effort {},
  tolerance_ms: Int = 0,
) -> List<Verdict> {
  judge_all(CallGraph(copy edges), anomalies, tolerance_ms, effort).map(it => it.verdict)
}

// Checks a reason against the model's list of every path.
fn expect_true_reason(
  edges: [Edge],
  origin: Anomaly,
  failure: Anomaly,
  mismatch: Mismatch,
  tolerance_ms: Int,
) {
  sums = all_sums(edges, origin.service, failure.service)
  delay_ms = failure.at_ms - origin.at_ms
  expect delay_ms > 0 and not allows(sums, delay_ms, tolerance_ms)
  expect sums.is_empty() == (mismatch is :no_path)
  match mismatch {
    :too_soon(least_ms) => expect delay_ms < least_ms - tolerance_ms and sums.min()?.0 == least_ms
    :too_late(limit_ms) =>
      expect delay_ms > limit_ms + tolerance_ms and sums.all(it => it.1 <= limit_ms)
    :no_path | :no_path_fits => {}
  }
}

test "the origins are the model's, and each other service has a true reason" (seed: u64) {
  var rng = random.new(seed)
  edges = random_edges(edit rng)
  anomalies = random_anomalies(edit rng, edges)
  effort = Effort { max_windows: 1 + rng.below(8) }
  for it in tolerances(edit rng) { expect_model_verdicts(edges, anomalies, it, effort) }
}

test "so they are with up to 40 services, long delays, and times that are 1 ms off" (seed: u64) {
  var rng = random.new(seed)
  edges = wide_edges(edit rng, size: 8 + rng.below(33), extra: rng.below(14))
  var anomalies = spread(edit rng, edges)
  anomalies[rng.below(anomalies.size)].at_ms += rng.below(3) - 1
  anomalies.sort_by(it => it.at_ms)
  effort = Effort { max_windows: 1 + rng.below(8) }
  for it in tolerances(edit rng) { expect_model_verdicts(edges, anomalies, it, effort) }
}

// No proof says that the graph library's answers pass their checks, or that a path which is found
// passes its own. If one didn't, this would panic.
test "in a large tangle, the service that an outage spread from is never ruled out" (seed: u64) {
  var rng = random.new(seed)
  edges = wide_edges(edit rng, size: 150, extra: rng.below(300))
  all = judge_all(CallGraph(edges), spread(edit rng, edges), tolerance_ms: 0, Effort {
    own_steps: 200,
    spare_steps: 0,
  })

  expect all.any(it => it.candidate.service == "0" and it.verdict is not :ruled_out(_, _))
}

test "nor is it with clocks that are off, if the tolerance is twice the greatest error" (
  seed: u64,
) {
  var rng = random.new(seed)
  edges = wide_edges(edit rng, size: 150, extra: rng.below(300))
  error_ms = [1, 100, 1_800_000][rng.below(3)]
  var anomalies = spread(edit rng, edges)
  for edit it in anomalies {
    it.at_ms += [0, 2 * error_ms, rng.below(2 * error_ms)][rng.below(3)]
  }

  anomalies.sort_by(it => it.at_ms)
  effort = Effort { own_steps: 200, spare_steps: 0 }
  all = judge_all(CallGraph(edges), anomalies, 2 * error_ms, effort)
  expect all.any(it => it.candidate.service == "0" and it.verdict is not :ruled_out(_, _))
}

fn expect_model_verdicts(edges: [Edge], anomalies: [Anomaly], tolerance_ms: Int, effort: Effort) {
  all = judge_all(CallGraph(copy edges), anomalies, tolerance_ms, effort)
  for Judged { candidate, verdict } in all {
    expect verdict is not :undecided
    expect (verdict is :origin) == is_origin(edges, anomalies, candidate, tolerance_ms)
    if verdict is :ruled_out(failure, mismatch) {
      expect anomalies.has(failure)
      expect_true_reason(edges, candidate, failure, mismatch, tolerance_ms)
    }
  }
}

test "a small budget leaves candidates undecided, and never misjudges one" (seed: u64) {
  var rng = random.new(seed)
  edges = random_edges(edit rng)
  anomalies = random_anomalies(edit rng, edges)
  effort = Effort { own_steps: u32(rng.below(10)), spare_steps: u32(rng.below(300)) }
  for tolerance_ms in tolerances(edit rng) {
    all = judge_all(CallGraph(edges), anomalies, tolerance_ms, effort)
    for Judged { candidate, verdict } in all {
      expect verdict is :undecided
        or (verdict is :origin) == is_origin(edges, anomalies, candidate, tolerance_ms)
    }
  }
}

test "it takes no search steps to name a candidate whose every path fits" (seed: u64) {
  var rng = random.new(seed)
  edges = wide_edges(edit rng, size: 2 + rng.below(30), extra: rng.below(6))
  anomalies = spread(edit rng, edges)
  no_steps = Effort { own_steps: 0, spare_steps: 0 }
  all = judge_all(CallGraph(edges), anomalies, tolerance_ms: 0, no_steps)
  for Judged { candidate, verdict } in all {
    every_path_fits = anomalies.filter(it => it.at_ms > candidate.at_ms).all(later => {
      sums = all_sums(edges, candidate.service, later.service)
      sums.size > 0 and sums.all(it => allows([it], later.at_ms - candidate.at_ms))
    })

    if every_path_fits { expect verdict is :origin }
  }
}

test "a delay between two paths' bounds fits neither" {
  edges = [edge("a", "b", 1, 2), edge("b", "c", 1, 2), edge("a", "c", 10, 20)]
  expect verdicts(edges, [failed("a", 0), failed("c", each(2, 4, 10, 20))])[0] is :origin
  expect verdicts(edges, [failed("a", 0), failed("c", each(5, 9))])[0]
    is :ruled_out(_, :no_path_fits)
}

test "a tolerance counts once for a path, and a reason's bound isn't adjusted by it" {
  edges = [edge("a", "b", 100, 200), edge("b", "c", 100, 200)]
  found = [169, 170, 430, 431].map(at_ms => {
    verdicts(edges, [failed("a", 0), failed("c", at_ms)], tolerance_ms: 30)[0]
  })

  expect found is [:ruled_out(_, :too_soon(200)), :origin, :origin, :ruled_out(_, :too_late(400))]
}

test "laps of a cycle explain nothing" {
  edges = [edge("a", "b", 10, 10), edge("b", "a", 10, 10)]
  expect verdicts(edges, [failed("a", 0), failed("b", 30)])[0] is :ruled_out(_, :too_late(10))
}

test "a service with no later failure qualifies, even in a tie or with no edges" {
  expect verdicts([], []).is_empty()
  expect verdicts([], [failed("a", 0), failed("b", 5), failed("c", 5)])
    == [:ruled_out(failed("b", 5), :no_path), :origin, :origin]
}

test "a failure at the end of time is too late" {
  anomalies = [failed("a", 0), failed("b", 253_402_300_799_999)]
  expect verdicts([edge("a", "b", 1, 2)], anomalies)[0] is :ruled_out(_, :too_late(2))
}

test "many services behind one hub are all named on a small budget" {
  var edges = List<Edge>(), anomalies = List<Anomaly>()
  for i in 0..100 {
    edges.extend([edge("db {i}", "hub", 1, 2), edge("hub", "app {i}", 1, 2)])
    anomalies.extend([failed("db {i}", 0), failed("app {i}", 3)])
  }

  anomalies.sort_by(it => it.at_ms)
  all = verdicts(edges, anomalies, Effort { own_steps: 0, spare_steps: 30_000 })
  expect all.all(it => it is :origin)
}

test "each link of a long chain is named on a small budget" {
  edges = List.filled_by(199, i => edge("{i}", "{i + 1}", 1, 3))
  anomalies = List.filled_by(200, i => failed("{i}", 2 * i))
  all = verdicts(edges, anomalies, Effort { own_steps: 0, spare_steps: 30_000 })
  expect all.all(it => it is :origin)
}

// Two ways between the services. The direct one takes no time, so the other needs a search.
fn detour(from: Str, to: Str, ms: Int) -> List<Edge> {
  [edge(from, to, 0, 0), edge(from, "after {from}", ms, ms), edge("after {from}", to, 0, 0)]
}

test "a search through a hub doesn't pay for the edges that its candidate can't reach" {
  var edges = List<Edge>(), anomalies = List<Anomaly>()
  for i in 0..100 {
    edges.extend(detour("db {i}", "hub", 2) + [edge("hub", "app {i}", 1, 1)])
    anomalies.extend([failed("db {i}", 0), failed("app {i}", 3)])
  }

  anomalies.sort_by(it => it.at_ms)
  all = verdicts(edges, anomalies, Effort { own_steps: 0, spare_steps: 60_000 })
  expect all.all(it => it is :origin)
}

// That takes 59,700 steps, where a search for each failure would take four million.
test "one search explains all of the failures along its path" {
  edges = List.filled_by(199, i => i).flat_map(i => detour("{i}", "{i + 1}", 2))
  anomalies = List.filled_by(200, i => failed("{i}", 2 * i))
  all = verdicts(edges, anomalies, Effort { own_steps: 0, spare_steps: 100_000 })
  expect all.all(it => it is :origin)
}

test "a failure on the way to another isn't explained if its own delay doesn't fit" {
  edges = [edge("a", "b", 5, 5), edge("b", "c", 5, 5), edge("a", "c", 20, 20), edge("c", "b", 5, 5)]
  anomalies = [failed("a", 0), failed("b", 7), failed("c", 10)]
  expect verdicts(edges, anomalies)[0] == :ruled_out(failed("b", 7), :no_path_fits)
}

test "an easy failure rules out a candidate whose hard one can't be settled" {
  effort = Effort { own_steps: 0, spare_steps: 100_000 }
  expect verdicts(knot(), [failed("k0", 0), failed("k2", 25)], effort)[0] is :undecided
  expect verdicts(knot(), [failed("k0", 0), failed("k1", 3), failed("k2", 25)], effort)[0]
    == :ruled_out(failed("k1", 3), :no_path_fits)
}

test "an easy failure rules out a candidate, even between two hard ones" {
  anomalies = [failed("k0", 0), failed("k1", 23), failed("z", 24), failed("k2", 25)]

  // With one window, it takes a search to find that z is only reached after 2 or 30 ms.
  edges = knot() + [edge("k0", "z", 2, 2), edge("k0", "m", 15, 15), edge("m", "z", 15, 15)]
  effort = Effort { own_steps: 300, spare_steps: 10_000, max_windows: 1 }
  expect verdicts(edges, anomalies, effort)[0] == :ruled_out(failed("z", 24), :no_path_fits)
}

test "the server's spare steps settle a candidate that its own can't" {
  edges = knot().filter(it => it.from.size == 2 and it.to.size == 2 and it.from != "k9")
  anomalies = [failed("k0", 0), failed("k1", 15)]
  expect verdicts(edges, anomalies, Effort { spare_steps: 0 })[0] is :undecided
  expect verdicts(edges, anomalies)[0] is :ruled_out(_, :no_path_fits)
}

test "the server's windows keep a gap, however many paths lie on either side" {
  var edges = detour("a", "0", 2_500_000_000)
  for i in 0..30 { edges.extend(detour("{i}", "{i + 1}", 1 << i)) }
  anomalies = [failed("a", 0), failed("30", 2_000_000_000)]
  expect verdicts(edges, anomalies, Effort { max_windows: 1 })[0] is :undecided
  expect verdicts(edges, anomalies)[0] is :ruled_out(_, :no_path_fits)
}
