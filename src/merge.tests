import tasks
import server/scenarios {
  TestClient, anonymous, kill, power_loss, set_disk_fault, start, stored_rows, wait,
}
import ./facts { SetAside }
import ./scenes {
  Outage, chain, list_of, named, new_agent, new_incident, new_outage, new_person, post_anomaly,
  post_merge, post_set_aside, post_tolerance, report_all, start_ms, with_server,
}

with scenarios

data Twins {
  eve: TestClient,
  rae: TestClient,
  probe: TestClient,
  two: TestClient,
  a: Text,
  b: Text,
}

// An outage whose incident `a` has a duplicate, `b`. The agent probe has reported to `a`, and
// two to `b`. eve is an engineer.
fn with_duplicate(in_a: [(Str, Int)], in_b: [(Str, Int)]) -> Twins {
  Outage { root, rae, probe, incident } = new_outage(chain(), in_a)
  (eve, two) = (new_person("eve", "engineer", root), new_agent("two", root))
  b = new_incident(two, "Flap")
  report_all(two, b, in_b)
  Twins { eve, rae, probe, two, a: incident, b }
}

// Returns each report as "service, ms after `start_ms`, key's label", earliest first.
fn evidence(engineer: TestClient, incident: Str) -> List<Text> {
  (found, keys) = (engineer.get("{incident}/anomalies"), engineer.get("/agents"))
  labels = Map.of_pairs(List.filled_by(keys.int_at("agents.size"), i => {
    (keys.text_at("agents.{i}.id"), keys.text_at("agents.{i}.label"))
  }))

  List.filled_by(found.int_at("anomalies.size"), i => {
    label = labels.get(found.text_at("anomalies.{i}.agent")) else panic("each key is listed")
    ms = found.int_at("anomalies.{i}.at_ms") - start_ms
    "{found.text_at("anomalies.{i}.service")} {ms} {label}"
  })
}

test "a merge puts the halves together and removes the duplicate, for good" {
  with_server(() => {
    Twins { eve, rae, two, a, b, .. } = with_duplicate([("db", 0)], [("api", 150), ("web", 300)])
    expect named(rae, a) == ["db"] and named(rae, b) == ["api", "web"]
    (live_a, live_b) = (rae.stream("{a}/events"), rae.stream("{b}/events"))
    for live in [live_a, live_b] { expect live.read_for(1s).size == 1 }

    expect post_merge(eve, a, b).status() == 204
    expect live_a.next(1s).header("event") == "changed" and live_b.next(3s).is_closed()
    for _ in 0..2 {
      expect list_of(rae, a).origins.map(it => (it.service, it.later_failures, it.may_be_first))
        == [("db", 2, true), ("api", 1, false), ("web", 0, false)]
      expect rae.get("/pages{a}").contains("explanation?service=web")
      listed = two.get("/incidents")
      expect listed.int_at("incidents.size") == 1
      expect "/incidents/{listed.text_at("incidents.0.id")}" == a
      expect rae.get("{b}/origins").status() == 404
      expect post_anomaly(two, b, "db", start_ms).status() == 404
      expect stored_rows("reports").size == 3
      kill()
      start([])
    }
  })
}

test "the earlier time wins with its agent, even a revoked one, and on a tie the kept report stays" {
  with_server(() => {
    Twins { eve, a, b, .. } = with_duplicate(
      [("db", 10), ("api", 150), ("web", 300)],
      [("db", 0), ("api", 160), ("web", 300)],
    )
    expect eve.delete("/agents/{eve.get("{b}/anomalies").text_at("anomalies.0.agent")}").status()
      == 204
    expect post_merge(eve, a, b).status() == 204
    expect evidence(eve, a) == ["db 0 two", "api 150 probe", "web 300 probe"]
  })
}

test "the kept incident keeps its title, opening time and tolerance" {
  with_server(() => {
    Twins { eve, rae, a, b, .. } = with_duplicate([("db", 0)], [("api", 70)])
    expect post_tolerance(rae, b, 50).status() == 204
    before = rae.get("/incidents")
    expect before.text_at("incidents.1.title") == "Outage"
    expect before.json_at("incidents.1.opened_at") != before.json_at("incidents.0.opened_at")

    expect post_merge(eve, a, b).status() == 204
    expect rae.get("/incidents").json_at("incidents.0") == before.json_at("incidents.1")
    list = list_of(rae, a)
    expect list.tolerance_ms == 0 and named(rae, a) == ["api"]
    expect list.ruled_out.map(it => (it.service, it.ruled_out_by?.outcome)) == [("db", :too_soon)]
  })
}

test "a report that moves in isn't set aside, and one that stays is as it was" {
  with_server(() => {
    Twins { eve, rae, a, b, .. } = with_duplicate(
      [("cron", 500_000), ("mail", 600_000)],
      [("backup", 300_000), ("cron", 400_000), ("mail", 600_000)],
    )

    expect post_set_aside(rae, a, "cron", start_ms + 500_000).status() == 204
    expect post_set_aside(rae, a, "mail", start_ms + 600_000).status() == 204
    expect post_set_aside(rae, b, "backup", start_ms + 300_000).status() == 204

    expect post_merge(eve, a, b).status() == 204
    list = list_of(rae, a)
    expect list.set_aside == [SetAside { service: "mail", at_ms: start_ms + 600_000, by: "rae" }]
    expect list.origins.map(it => (it.service, it.at_ms)) == [("cron", start_ms + 400_000)]
    expect list.ruled_out.map(it => (it.service, it.ruled_out_by?.outcome))
      == [("backup", :no_path)]
  })
}

test "a false alarm that was set aside gives way to the real origin, whichever incident is kept" {
  with_server(() => {
    Twins { eve, rae, a, b, .. } =
      with_duplicate([("db", -60_000)], [("db", 0), ("api", 150), ("web", 300)])
    expect post_set_aside(rae, a, "db", start_ms - 60_000).status() == 204
    (kept, duplicate) = if each(true, false) { (a, b) } else { (b, a) }
    expect post_merge(eve, kept, duplicate).status() == 204
    for _ in 0..2 {
      expect evidence(eve, kept) == ["db 0 two", "api 150 two", "web 300 two"]
      list = list_of(rae, kept)
      expect list.set_aside.is_empty()
      expect list.origins.map(it => (it.service, it.may_be_first))
        == [("db", true), ("api", false), ("web", false)]
      kill()
      start([])
    }
  })
}

test "the earlier report stays if both are set aside or neither is, and the kept one on a tie" {
  with_server(() => {
    Twins { eve, rae, a, b, .. } = with_duplicate(
      [("cron", 1_000), ("mail", 2_000), ("sms", 3_000)],
      [("cron", 1_500), ("mail", 2_000), ("sms", 3_500)],
    )

    expect post_set_aside(rae, a, "cron", start_ms + 1_000).status() == 204
    expect post_set_aside(rae, a, "mail", start_ms + 2_000).status() == 204
    expect post_set_aside(rae, b, "cron", start_ms + 1_500).status() == 204

    expect post_merge(eve, a, b).status() == 204
    expect evidence(eve, a) == ["cron 1000 probe", "mail 2000 probe", "sms 3000 probe"]
    expect list_of(rae, a).set_aside.map(it => it.service) == ["cron", "mail"]
  })
}

test "if both reports are set aside, the duplicate's earlier one moves in and counts" {
  with_server(() => {
    Twins { eve, rae, a, b, .. } = with_duplicate([("cron", 2_000)], [("cron", 1_000)])
    expect post_set_aside(rae, a, "cron", start_ms + 2_000).status() == 204
    expect post_set_aside(rae, b, "cron", start_ms + 1_000).status() == 204

    expect post_merge(eve, a, b).status() == 204
    expect evidence(eve, a) == ["cron 1000 two"] and list_of(rae, a).set_aside.is_empty()
  })
}

test "open pages don't hear of a merge whose reports all give way" {
  with_server(() => {
    in_b = [("db", -60_000), ("api", 150)]
    Twins { eve, rae, a, b, .. } = with_duplicate([("db", 0), ("api", 150)], in_b)
    for (service, ms) in in_b {
      expect post_set_aside(rae, b, service, start_ms + ms).status() == 204
    }

    live = rae.stream("{a}/events")
    expect live.read_for(1s).size == 1
    expect post_merge(eve, a, b).status() == 204
    expect evidence(eve, a) == ["db 0 probe", "api 150 probe"]
    expect list_of(rae, a).set_aside.is_empty() and live.read_for(3s).is_empty()
  })
}

test "an empty duplicate is only removed" {
  with_server(() => {
    Twins { eve, rae, a, b, .. } = with_duplicate([("db", 0)], [])
    (before, live) = (list_of(rae, a), rae.stream("{a}/events"))
    expect live.read_for(1s).size == 1
    expect post_merge(eve, a, b).status() == 204
    expect rae.get("{b}/origins").status() == 404
    expect list_of(rae, a) == before and live.read_for(3s).is_empty()
    expect post_merge(eve, a, b).status() == 404
  })
}

test "a merge needs an engineer and two incidents, and one that's refused changes nothing" {
  with_server(() => {
    Twins { eve, rae, probe, a, b, .. } = with_duplicate([("db", 0)], [("api", 150)])
    before = (stored_rows("incidents"), stored_rows("reports"))
    expect post_merge(rae, a, b).status() == 403
    for client in [probe, anonymous()] { expect post_merge(client, a, b).status() == 401 }
    expect post_merge(eve, a, a).status() == 400
    for bad in [`{}`, `{"from":null}`, `{"from":1}`] {
      expect eve.post("{a}/merge", bad).status() == 400
    }

    unknown = "/incidents/missing"
    expect post_merge(eve, unknown, b).status() == 404
    expect post_merge(eve, unknown, unknown).status() == 404
    for from in [unknown, "", "x".repeat(60_000)] {
      expect post_merge(eve, a, from).status() == 404
    }

    expect (stored_rows("incidents"), stored_rows("reports")) == before
    expect evidence(eve, a) == ["db 0 probe"] and evidence(eve, b) == ["api 150 two"]
  })
}

test "a merge can't overfill an incident, or lose the mark of a refused report" {
  set_time_limit(5m)
  with_server(() => {
    Twins { eve, rae, two, a, b, .. } = with_duplicate([("db", 0), ("s0", 0)], [])
    for i in 0..1_000 { _ = post_anomaly(two, b, "s{i}", start_ms) }
    before = (stored_rows("incidents"), stored_rows("reports"))
    expect post_merge(eve, a, b).status() == 409 and post_merge(eve, b, a).status() == 409
    expect (stored_rows("incidents"), stored_rows("reports")) == before

    expect post_anomaly(two, b, "dns", start_ms).status() == 409
    expect eve.delete("{b}/anomalies?service=s999").status() == 204
    expect list_of(rae, a).is_complete
    expect post_merge(eve, a, b).status() == 204
    list = list_of(rae, a)
    expect list.origins.size == 1_000 and list.reports_refused and not list.is_complete
    expect rae.get("/pages{a}").contains("Some failures were turned away")
  })
}

// The refusal and its mark are two changes, and the slow disk lets the merge come between them.
test "an agent isn't told that an incident is full if a merge has left no place for the mark" {
  set_time_limit(5m)
  with_server(() => {
    Twins { eve, rae, two, a, b, .. } = with_duplicate([], [])
    for i in 0..1_000 { _ = post_anomaly(two, b, "s{i}", start_ms) }
    set_disk_fault(:slow(1s))
    replies = tasks.map_index(3, i => {
      wait(100ms * i)
      match i {
        0 => post_tolerance(rae, a, 1)
        1 => post_anomaly(two, b, "db", start_ms)
        else => post_merge(eve, a, b)
      }
    })

    expect replies.map(it => it.status()) == [204, 404, 204]
    expect list_of(rae, a).is_complete
  })
}

fn exists(client: TestClient, incident: Str) -> Bool {
  status = client.get("{incident}/anomalies").status()
  expect status == 200 or status == 404
  status == 200
}

test "whatever fails, a merge happens whole or not at all" {
  with_server(() => {
    Twins { eve, a, b, .. } =
      with_duplicate([("db", 10), ("api", 150)], [("db", 0), ("api", 160), ("web", 300)])
    before = (stored_rows("incidents"), stored_rows("reports"))
    reply = simulate(() => post_merge(eve, a, b))
    power_loss()
    start([])
    if exists(eve, b) {
      expect reply.end is not :status(204)
      expect (stored_rows("incidents"), stored_rows("reports")) == before
    } else {
      expect reply.end is not :status(400..=499)
      expect evidence(eve, a) == ["db 0 two", "api 150 probe", "web 300 two"]
      expect stored_rows("reports").size == 3
    }
  })
}

test "whatever fails while a report races with a merge, it isn't acknowledged and then lost" {
  with_server(() => {
    Twins { eve, two, a, b, .. } = with_duplicate([("db", 0)], [("api", 150)])
    (merged, reported) = simulate(
      () => tasks.all(
        () => post_merge(eve, a, b),
        () => post_anomaly(two, b, "web", start_ms + 300),
      )
    )

    power_loss()
    start([])
    is_split = exists(eve, b)
    if merged.end is :status(204) { expect not is_split }
    left = if is_split { evidence(eve, a) + evidence(eve, b) } else { evidence(eve, a) }
    has_web = left.has("web 300 two")
    expect left.filter(it => it != "web 300 two") == ["db 0 probe", "api 150 two"]
    if reported.end is :status(200) { expect has_web }
    if reported.end is :status(404) { expect not has_web and not is_split }
  })
}

test "if engineers merge both ways at once, one incident is left with all the evidence" {
  with_server(() => {
    Twins { eve, a, b, .. } = with_duplicate([("db", 0)], [("api", 150)])
    root = scenes.logged_in("root")
    (into_a, into_b) = simulate(
      only: [],
      () => tasks.all(() => post_merge(eve, a, b).status(), () => post_merge(root, b, a).status()),
    )

    expect [into_a, into_b].sorted() == [204, 404]
    (kept, gone) = if into_a == 204 { (a, b) } else { (b, a) }
    expect evidence(eve, kept) == ["db 0 probe", "api 150 two"] and not exists(eve, gone)
  })
}

test "a list that's read during a merge has all of the duplicate's reports or none" {
  with_server(() => {
    Twins { eve, rae, a, b, .. } = with_duplicate([("db", 0)], [("api", 150), ("web", 300)])
    _ = simulate(
      only: [],
      () => tasks.all(
        () => {
          seen = named(rae, a)
          expect seen == ["db"] or seen == ["db", "api", "web"]
        },
        () => {
          expect post_merge(eve, a, b).status() == 204
          expect named(eve, a) == ["db", "api", "web"]
        },
      ),
    )
  })
}
