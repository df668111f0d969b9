import random
import ./model {
  all_sums, allows, edge, failed, is_origin, knot, random_anomalies, random_edges, spread,
  tolerances, wide_edges,
}
import ./origins { Suspect }

test "a list with an undecided candidate isn't complete" {
  // It takes a search to find that the slower path fits.
  edges = [edge("db", "api", 1, 2), edge("db", "queue", 2, 2), edge("queue", "api", 2, 2)]
  anomalies = [Anomaly { service: "db", at_ms: 0 }, Anomaly { service: "api", at_ms: 4 }]
  no_effort = Effort { own_steps: 0, spare_steps: 0 }
  list = origin_list(edges, anomalies, [], reports_refused: false, tolerance_ms: 0, no_effort)
  expect not list.is_complete and list.ruled_out.is_empty()
  expect list.undecided.map(it => it.service) == ["db"]
  expect list.origins.map(it => it.service) == ["api"]

  unsure = explanation(edges, anomalies, anomalies[0], tolerance_ms: 0, no_effort)
  expect unsure.standing is :undecided and unsure.failures[0].outcome is :undecided
}

test "the list, each explanation and each path agree with the model" (seed: u64) {
  var rng = random.new(seed)
  edges = random_edges(edit rng)
  anomalies = random_anomalies(edit rng, edges)
  origin = rng.choice(anomalies) else panic("a has always failed")
  for it in tolerances(edit rng) { expect_model_answers(edges, anomalies, origin, it) }
}

fn expect_model_answers(edges: [Edge], anomalies: [Anomaly], origin: Anomaly, tolerance_ms: Int) {
  list = origin_list(copy edges, anomalies, [], reports_refused: false, tolerance_ms, Effort {})
  expect list.origins.map(it => it.anomaly())
    == anomalies.filter(it => is_origin(edges, anomalies, it, tolerance_ms))
  for it in list.origins + list.ruled_out {
    expect it.may_be_first == (it.at_ms - anomalies[0].at_ms <= tolerance_ms)
  }

  told = explanation(copy edges, anomalies, origin, tolerance_ms, Effort {})
  is_named = is_origin(edges, anomalies, origin, tolerance_ms)
  expect told.standing == if is_named { :origin } else { :ruled_out }

  later = anomalies.filter(it => it.at_ms > origin.at_ms)
  expect told.failures.size == later.size
  for i, failure in later {
    Trail { failure: found, path, .. } =
      trail(copy edges, anomalies, origin, failure, tolerance_ms, Effort {})
    expect found == told.failures[i]
    sums = all_sums(edges, origin.service, failure.service)
    if allows(sums, failure.at_ms - origin.at_ms, tolerance_ms) {
      expect found.outcome is :explained and path.all(it => edges.has(it))
      expect path[0].from == origin.service and path.last()?.to == failure.service
      expect found.least_ms == path.sum(it => it.least_ms)
      expect found.greatest_ms == path.sum(it => it.greatest_ms)
    } else {
      expect found.outcome is not :explained and path.is_empty()
    }
  }
}

// So few steps that many searches give up, and which do depends on what was spent before.
fn little_effort(edit rng: random.Rng) -> Effort {
  Effort {
    own_steps: u32(rng.below(60)),
    spare_steps: u32(rng.below(3_000)),
    max_windows: 1 + rng.below(8),
  }
}

test "however few steps there are, each origin that's named can be drilled into" (seed: u64) {
  var rng = random.new(seed)
  edges = wide_edges(edit rng, size: 2 + rng.below(20), extra: rng.below(40))
  (anomalies, effort) = (spread(edit rng, edges), little_effort(edit rng))
  for tolerance_ms in tolerances(edit rng) {
    list = origin_list(edges, anomalies, [], reports_refused: false, tolerance_ms, effort)
    for origin in list.origins.map(it => it.anomaly()) {
      expect explanation(edges, anomalies, origin, tolerance_ms, effort).standing is :origin
      for failure in anomalies.filter(it => it.at_ms > origin.at_ms) {
        shown = trail(edges, anomalies, origin, failure, tolerance_ms, effort)
        expect shown.failure.outcome is :explained and shown.path.last()?.to == failure.service
      }
    }
  }
}

fn needs_no_tolerance(told: LaterFailure) -> Bool {
  (:explained, some(least_ms), some(greatest_ms)) =
    (told.outcome, told.least_ms, told.greatest_ms) else return false
  least_ms <= told.delay_ms <= greatest_ms
}

test "what's explained with no tolerance is shown to fit without one, whatever it is" (seed: u64) {
  var rng = random.new(seed)
  edges = wide_edges(edit rng, size: 2 + rng.below(20), extra: rng.below(40))
  (anomalies, tolerance_ms) = (spread(edit rng, edges), tolerances(edit rng)[1])
  effort = if rng.below(2) == 0 { little_effort(edit rng) } else { Effort { spare_steps: 0 } }
  origin = rng.choice(anomalies) else panic("0 has always failed")

  strict = explanation(edges, anomalies, origin, tolerance_ms: 0, effort)
  told = explanation(edges, anomalies, origin, tolerance_ms, effort)
  for i, failure in anomalies.filter(it => it.at_ms > origin.at_ms) {
    if strict.failures[i].outcome is not :explained { continue }
    expect needs_no_tolerance(told.failures[i])
    expect needs_no_tolerance(
      trail(edges, anomalies, origin, failure, tolerance_ms, effort).failure
    )
  }
}

// A search for x alone is lost in the knot. The list's first try goes through m, and fits. With the
// shortcut it doesn't, and the list only explains x on its way to y.
test "a failure that's too hard to search for is shown with the path that the list used" {
  through_m = [edge("db", "m", 0, 30), edge("m", "x", 0, 0)]
  var edges = knot() + through_m
  edges.extend([edge("db", "k0", 2, 2), edge("k1", "x", 2, 2), edge("x", "y", 0, 25)])
  if each(false, true) { edges.push(edge("db", "x", 0, 0)) }

  (db, x) = (failed("db", 0), failed("x", 25))
  (anomalies, effort) = ([db, x, failed("y", 26)], Effort { spare_steps: 0 })
  calls = CallGraph(edges)
  var budget = effort.budget()
  expect Suspect(calls, db, tolerance_ms: 0, effort).examine(calls, x, edit budget) is :undecided

  told = explanation(edges, anomalies, db, tolerance_ms: 0, effort)
  shown = trail(edges, anomalies, db, x, tolerance_ms: 0, effort)
  expect told.standing is :origin and shown.failure == told.failures[0] and shown.path == through_m
}

// 500 services and about 1,900 edges, which have many cycles and all have this least delay.
fn ordinary_edges(edit rng: random.Rng, least_ms: Int) -> List<Edge> {
  var ends = Set<(Int, Int)>()
  for to in 1..500 { ends.add((rng.below(to), to)) }
  for _ in 0..1_400 { ends.add((rng.below(500), rng.below(500))) }
  ends.retain(((from, to)) => from != to)
  ends.map(((from, to)) => edge("{from}", "{to}", least_ms, [50, 500, 5_000, 60_000][rng.below(4)]))
}

// Counts the outages, of 30, whose list or whose true origin's explanation leaves something open.
fn unsettled_outages(least_ms: Int) -> Int {
  List.filled_by(30, seed => u64(seed)).count(seed => {
    var rng = random.new(seed), same_rng = random.new(seed)
    anomalies = spread(edit rng, ordinary_edges(edit rng, least_ms: 1))[..30]
    (edges, effort) = (ordinary_edges(edit same_rng, least_ms), Effort { spare_steps: 0 })
    list = origin_list(edges, anomalies, [], reports_refused: false, tolerance_ms: 0, effort)
    told = explanation(edges, anomalies, anomalies[0], tolerance_ms: 0, effort)
    not list.is_complete or told.failures.any(it => it.outcome is :undecided)
  })
}

test "ordinary outages are settled as often with least delays of 0 as with 1" {
  set_time_limit(2m)
  expect (unsettled_outages(least_ms: 0), unsettled_outages(least_ms: 1)) == (0, 0)
}

test "a refused report makes a list incomplete, and changes no verdict" (seed: u64) {
  var rng = random.new(seed)
  edges = random_edges(edit rng)
  anomalies = random_anomalies(edit rng, edges)
  unmarked = origin_list(edges, anomalies, [], reports_refused: false, tolerance_ms: 0, Effort {})
  expect origin_list(edges, anomalies, [], reports_refused: true, tolerance_ms: 0, Effort {})
    == OriginList { ..unmarked, is_complete: false, reports_refused: true }
}

// Each h leads into a knot that's too hard to search, and there are enough of them to use up the
// spare steps. x leads to y by two edges, and by a shortcut that doesn't fit.
test "an easy candidate is named, however many hard ones come before it" {
  var edges = knot(), anomalies = List<Anomaly>()
  edges.extend([edge("k1", "y", 2, 2), edge("k2", "x", 2, 2)])
  edges.extend([edge("x", "m", 1, 1), edge("m", "y", 1, 1), edge("x", "y", 0, 0)])
  for i in 0..200 {
    edges.push(edge("h{i}", "k0", 2, 2))
    anomalies.push(failed("h{i}", 0))
  }

  anomalies.extend([failed("x", 25), failed("y", 27)])
  effort = Effort { own_steps: 1_000, spare_steps: 100_000 }
  list = origin_list(edges, anomalies, [], reports_refused: false, tolerance_ms: 0, effort)
  expect list.origins.map(it => it.service) == ["x", "y"] and list.undecided.size == 200
  expect explanation(edges, anomalies, failed("x", 25), tolerance_ms: 0, effort).standing is :origin
}

test "an easy failure is explained, however many hard ones come before it" {
  var edges = knot() + [edge("k0", "easy", 30, 30)], anomalies: List<Anomaly> = [failed("k0", 0)]
  for i in 0..200 {
    edges.push(edge("k1", "hard {i}", 2, 2))
    anomalies.push(failed("hard {i}", 25))
  }

  anomalies.push(failed("easy", 30))
  effort = Effort { own_steps: 100, spare_steps: 1_000 }
  told = explanation(edges, anomalies, anomalies[0], tolerance_ms: 0, effort)
  expect told.standing is :undecided and told.failures[200].outcome is :explained
}

// A failure spreads both ways between each of 1,000 services and two hubs, in up to a minute. So
// any two services are two edges apart, and every one that has failed qualifies.
test "services that share two hubs are all named" {
  set_time_limit(2m)
  var edges = List<Edge>()
  for i in 0..1_000 {
    for hub in ["db", "dns"] {
      edges.extend([edge("{i}", hub, 1, 60_000), edge(hub, "{i}", 1, 60_000)])
    }
  }

  anomalies = List.filled_by(500, i => failed("{i}", 100 * i))
  list = origin_list(edges, anomalies, [], reports_refused: false, tolerance_ms: 0, Effort {})
  expect list.undecided.size == 0 and list.origins.size == 500
}
