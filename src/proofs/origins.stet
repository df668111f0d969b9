// Why a reason that holds of every track holds of every path.
part of origins

spec fn holds_of_tracks(
  calls: CallGraph,
  origin: Anomaly,
  failure: Anomaly,
  mismatch: Mismatch,
  tolerance_ms: Int,
) -> Bool {
  if calls.nodes.get(origin.service) is some(start)
      and calls.nodes.get(failure.service) is some(end) {
    every track: Track {
      if leads(calls, start, track, end) {
        mismatch.holds(failure.at_ms - origin.at_ms, least(track), greatest(track), tolerance_ms)
      }
    }
  } else {
    true
  }
}

proof fn tracks_settle_it(
  calls: CallGraph,
  origin: Anomaly,
  failure: Anomaly,
  mismatch: Mismatch,
  tolerance_ms: Int,
) {
  require failure.at_ms > origin.at_ms, failure.service != origin.service
  require holds_of_tracks(calls, origin, failure, mismatch, tolerance_ms)
  require mismatch.is_missed_by(failure.at_ms - origin.at_ms, tolerance_ms)
  claim rules_out(calls.edges, origin, failure, mismatch, tolerance_ms)

  prove every path: List<Size> {
    if path.size > 0
        and is_route(calls.edges, path, origin.service)
        and end_of(calls.edges, path, origin.service) == failure.service {
      mismatch.holds(
        failure.at_ms - origin.at_ms,
        least_sum(calls.edges, path),
        greatest_sum(calls.edges, path),
        tolerance_ms,
      )
    }
  } by {
    prove calls.edges[path[0]].from == origin.service and calls.nodes.has(origin.service)
    if calls.nodes.get(origin.service) is some(start) {
      tracks.path_has_track(calls, path, origin.service, start)
    }
  }
}
