// A plain model of the whole server, which its replies have to follow through any edits and
// crashes. It calls none of the code that it checks.
import server/scenarios { TestClient, kill, start }
import ./facts { Anomaly, Edge }
import ./model
import ./scenes {
  edge_json, list_of, logged_in, new_agent, new_incident, post_anomaly, post_edges, post_merge,
  post_set_aside, post_tolerance, with_server,
}

with scenarios

type Name = a | b | c
type Small = Int where 0 <= it <= 3
type Slot = Int where 0 <= it <= 1

type Action =
  | save_edge(Name, Name, Small, Small)
  | remove_edge(Name, Name)
  | report(Slot, Name, Small)
  | remove_report(Slot, Name)
  | set_tolerance(Slot, Small)
  | set_aside(Slot, Name, Small?)  // With none, it sends the stored time.
  | bring_back(Slot, Name)
  | merge_into(Slot)  // A new incident takes the duplicate's slot.
  | crash

type Actions = List<Action> where it.size <= 12

// An incident, as the model has it. `aside` has the time of each failure that was set aside.
data Modeled { times: Map<Text, Int> = Map(), aside: Map<Text, Int> = Map(), tolerance_ms: Int = 0 }

fn Modeled.is_aside(self, service: Str) -> Bool {
  @aside.has(service) and @aside.get(service) == @times.get(service)
}

// Reading after each step fills the cache, so that the next step has an old answer to get past.
test "two incidents' lists and explanations follow the model through any changes" (
  actions: Actions,
) {
  set_time_limit(5m)
  with_server(() => {
    (root, probe) = (logged_in("root"), new_agent("probe"))
    var incidents = [new_incident(root), new_incident(root)]
    var edges = List<Edge>(), models = [Modeled {}, Modeled {}]
    opening: List<Action> = [
      :save_edge(:a, :b, 1, 1),
      :report(0, :a, 0),
      :report(0, :b, 2),
      :report(1, :a, 1),
      :report(1, :c, 3),
      :report(1, :b, 2),
      :set_aside(1, :b, none),
      :report(0, :c, 1),
      :set_aside(0, :c, none),
    ]
    for action in opening + actions {
      match action {
        :save_edge(from, to, least_ms, extra_ms) => {
          saved = post_edges(root, [edge_json(from.name, to.name, least_ms, least_ms + extra_ms)])
          expect saved.status() == if from == to { 400 } else { 204 }
          edges.retain(it => it.from != from.name or it.to != to.name)
          if from != to {
            edges.push(model.edge(from.name, to.name, least_ms, least_ms + extra_ms))
          }
        }
        :remove_edge(from, to) => {
          _ = root.delete("/edges?from={from.name}&to={to.name}")
          edges.retain(it => it.from != from.name or it.to != to.name)
        }
        :report(slot, service, at_ms) => {
          _ = post_anomaly(probe, incidents[slot], service.name, at_ms)
          edit times = models[slot].times
          times[service.name] = min(at_ms, times.get(service.name) else at_ms)
        }
        :remove_report(slot, service) => {
          _ = root.delete("{incidents[slot]}/anomalies?service={service.name}")
          _ = models[slot].times.swap_remove(service.name)
          _ = models[slot].aside.swap_remove(service.name)
        }
        :set_tolerance(slot, tolerance_ms) => {
          expect post_tolerance(root, incidents[slot], tolerance_ms).status() == 204
          models[slot].tolerance_ms = tolerance_ms
        }
        :set_aside(slot, service, seen_ms) => {
          stored_ms = models[slot].times.get(service.name)
          at_ms: Int = if seen_ms is some(it) { it } else { stored_ms else 0 }
          status = post_set_aside(root, incidents[slot], service.name, at_ms).status()
          expect status
            == if stored_ms is none { 404 } else if stored_ms == at_ms { 204 } else { 409 }
          if stored_ms == at_ms { models[slot].aside[service.name] = at_ms }
        }
        :bring_back(slot, service) => {
          status = root.delete("{incidents[slot]}/set_aside?service={service.name}").status()
          expect status == if models[slot].is_aside(service.name) { 204 } else { 404 }
          _ = models[slot].aside.swap_remove(service.name)
        }
        :merge_into(slot) => {
          other = 1 - slot
          expect post_merge(root, incidents[slot], incidents[other]).status() == 204
          expect root.get("{incidents[other]}/origins").status() == 404
          duplicate = replace(edit models[other], Modeled {})
          for service, at_ms in duplicate.times {
            if models[slot].times.get(service) is some(kept_ms) {
              is_just_one_aside = models[slot].is_aside(service) != duplicate.is_aside(service)
              stays = if kept_ms != at_ms and is_just_one_aside {
                duplicate.is_aside(service)
              } else {
                kept_ms <= at_ms
              }

              if stays { continue }
            }

            models[slot].times[service] = at_ms
            _ = models[slot].aside.swap_remove(service)
          }

          incidents[other] = new_incident(root)
        }
        :crash => {
          kill()
          start([])
        }
      }

      for slot, incident in incidents { expect_served(root, incident, edges, models[slot]) }
    }
  })
}

fn expect_served(client: TestClient, incident: Str, edges: [Edge], modeled: Modeled) {
  all = modeled.times
    .map((service, at_ms) => Anomaly { service, at_ms })
    .sorted_by(it => (it.at_ms, it.service[..]))
  judged = all.filter(it => not modeled.is_aside(it.service))
  origins = judged.filter(it => model.is_origin(edges, judged, it, modeled.tolerance_ms))
  list = list_of(client, incident)
  expect list.tolerance_ms == modeled.tolerance_ms
  expect list.origins.map(it => it.service) == origins.map(it => it.service)
  expect list.set_aside.map(it => Anomaly { service: it.service, at_ms: it.at_ms })
    == all.filter(it => not judged.has(it))
  for failed in all {
    why = client.get("{incident}/explanation?service={failed.service}")
    if judged.has(failed) {
      expect why.text_at("standing") == if origins.has(failed) { "origin" } else { "ruled_out" }
      expect why.int_at("tolerance_ms") == modeled.tolerance_ms
    } else {
      expect why.text_at("error") == "set_aside"
    }
  }
}
