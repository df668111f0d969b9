import tasks
import server/scenarios { anonymous, kill, power_loss, start }
import ./facts { SetAside }
import ./scenes {
  Outage, chain, list_of, logged_in, named, new_outage, person_path, post_anomaly, post_set_aside,
  post_tolerance, start_ms, with_server,
}

with scenarios

const mail_ms = start_ms + 600_000

// db explains api and web, and mail is an unrelated late alarm.
fn with_late_alarm() -> Outage {
  new_outage(chain(), [("db", 0), ("api", 150), ("web", 300), ("mail", 600_000)])
}

test "a failure that's set aside is left out, through repeats, a removal and a kill" {
  with_server(() => {
    Outage { root, rae, probe, incident } = with_late_alarm()
    expect named(rae, incident) == ["mail"]
    expect rae.get("{incident}/origins").json_at("set_aside") == "[]"
    expect rae.get("{incident}/explanation?service=mail").status() == 200

    live = root.stream("{incident}/events")
    expect live.read_for(1s).size == 1
    expect post_set_aside(rae, incident, "mail", mail_ms).status() == 204
    expect live.next(1s).header("event") == "changed"
    list = rae.get("{incident}/origins")
    expect list.json_at("is_complete") == "true" and named(rae, incident) == ["db", "api", "web"]
    expect list.int_at("origins.0.later_failures") == 2
    expect list.json_at("set_aside") == `[{"service":"mail","at_ms":1800000600000,"by":"rae"}]`
    expect rae.get("{incident}/anomalies").int_at("anomalies.size") == 4
    expect rae.get("{incident}/explanation?service=db").int_at("failures.size") == 2
    for route in ["explanation?service=mail", "path?from=db&to=mail", "path?from=mail&to=db"] {
      refused = rae.get("{incident}/{route}")
      expect refused.status() == 409 and refused.text_at("error") == "set_aside"
    }

    for at_ms in [mail_ms, start_ms + 700_000] {
      expect post_anomaly(probe, incident, "mail", at_ms).status() == 200
    }

    expect post_set_aside(root, incident, "mail", mail_ms).status() == 204
    expect live.read_for(3s).is_empty()
    expect root.delete(person_path("rae")).status() == 204
    kill()
    start([])
    expect root.get("{incident}/origins").body == list.body
  })
}

test "an earlier time brings a failure back, and so does deleting it and sending it again" {
  with_server(() => {
    Outage { root, rae, probe, incident } = with_late_alarm()
    _ = post_set_aside(rae, incident, "mail", mail_ms)
    _ = post_anomaly(probe, incident, "mail", start_ms - 10)
    back = list_of(root, incident)
    expect back.set_aside.is_empty() and back.ruled_out.map(it => it.service) == ["mail"]
    expect back.origins[0].service == "db" and back.origins[0].earlier_failures == 1
    expect post_set_aside(root, incident, "mail", mail_ms).status() == 409
    expect root.delete("{incident}/set_aside?service=mail").status() == 404

    expect post_set_aside(root, incident, "mail", start_ms - 10).status() == 204
    db = list_of(root, incident).origins[0]
    expect db.service == "db" and db.earlier_failures == 0 and db.may_be_first

    _ = root.delete("{incident}/anomalies?service=mail")
    expect list_of(root, incident).set_aside.is_empty()
    _ = post_anomaly(probe, incident, "mail", start_ms - 10)
    expect list_of(root, incident) == back
  })
}

test "what's set aside is listed earliest first, and a person can bring it back" {
  with_server(() => {
    Outage { root, rae, incident, .. } = with_late_alarm()
    before = list_of(rae, incident)
    _ = post_set_aside(rae, incident, "mail", mail_ms)
    _ = post_set_aside(root, incident, "web", start_ms + 300)
    expect list_of(rae, incident).set_aside == [
      SetAside { service: "web", at_ms: start_ms + 300, by: "root" },
      SetAside { service: "mail", at_ms: mail_ms, by: "rae" },
    ]

    live = rae.stream("{incident}/events")
    expect live.read_for(1s).size == 1
    for service in ["web", "mail"] {
      expect rae.delete("{incident}/set_aside?service={service}").status() == 204
      expect live.read_for(1s).size == 1
    }

    expect list_of(rae, incident) == before
  })
}

test "setting aside needs a person, and a report in that incident" {
  with_server(() => {
    Outage { rae, probe, incident, .. } = with_late_alarm()
    _ = post_set_aside(rae, incident, "mail", mail_ms)
    for client in [probe, anonymous()] {
      expect post_set_aside(client, incident, "db", start_ms).status() == 401
      expect client.delete("{incident}/set_aside?service=mail").status() == 401
    }

    expect post_set_aside(rae, incident, "dns", start_ms).status() == 404
    expect post_set_aside(rae, "/incidents/missing", "db", start_ms).status() == 404
    expect post_set_aside(rae, incident, "db", start_ms - 1).status() == 409
    expect post_set_aside(rae, incident, "mail", mail_ms + 1).status() == 409
    expect rae.post("{incident}/set_aside", `{"service":"db"}`).status() == 400
    expect list_of(rae, incident).set_aside.map(it => it.service) == ["mail"]
  })
}

test "whatever fails, an earlier report is never hidden by someone who saw the old time" {
  with_server(() => {
    Outage { root, rae, probe, incident } = with_late_alarm()
    replies = simulate(() => tasks.map_index(3, i => match i {
      0 => post_set_aside(rae, incident, "mail", mail_ms)
      1 => post_anomaly(probe, incident, "mail", mail_ms - 1)
      else => post_tolerance(root, incident, 30)
    }))

    power_loss()
    start([])
    list = list_of(root, incident)
    expect list.set_aside.all(it => it.at_ms == mail_ms and it.by == "rae")
    is_moved = list.origins.any(it => it.at_ms == mail_ms - 1)
    if replies[0].end is :status(204) { expect is_moved or list.set_aside.size == 1 }
    if replies[1].end is :status(200) { expect is_moved and list.set_aside.is_empty() }
    if replies[2].end is :status(204) { expect list.tolerance_ms == 30 }
  })
}

// db is only named while mail is set aside and there's a tolerance.
test "while people use both controls at once, each answer is right for what it states" {
  with_server(() => {
    Outage { root, rae, incident, .. } =
      new_outage(chain(), [("db", 0), ("api", 70), ("mail", 600_000)])
    _ = simulate(
      only: [],
      () => tasks.all(
        () => {
          _ = post_set_aside(rae, incident, "mail", mail_ms)
          expect rae.get("{incident}/explanation?service=mail").status() == 409
          _ = rae.delete("{incident}/set_aside?service=mail")
          expect rae.get("{incident}/explanation?service=mail").status() == 200
        },
        () => for tolerance_ms in [30, 0] {
          _ = post_tolerance(root, incident, tolerance_ms)
          expect list_of(root, incident).tolerance_ms == tolerance_ms
        },
        () => for _ in 0..2 {
          page = root.get("/pages{incident}/explanation?service=db")
          expect page.contains("is set aside") != page.contains("<td>mail</td>")
          expect page.contains("has a tolerance") == page.contains("fits only by the tolerance")
          list = list_of(root, incident)
          expect list.origins.any(it => it.service == "db")
            == (list.tolerance_ms == 30 and list.set_aside.size == 1)
        },
      ),
    )
  })
}

test "failures in the same millisecond are listed by name, whether or not they're set aside" {
  with_server(() => {
    Outage { rae, incident, .. } = new_outage([], [("web", 0), ("db", 0), ("DB", 0)])
    stored = rae.get("{incident}/anomalies")
    expect [0, 1, 2].map(i => stored.text_at("anomalies.{i}.service")) == ["DB", "db", "web"]
    expect list_of(rae, incident).origins
        .map(it => (it.service, it.may_be_first, it.later_failures))
      == [("DB", true, 0), ("db", true, 0), ("web", true, 0)]
    tied = rae.get("{incident}/path?from=db&to=web")
    expect tied.status() == 409 and tied.text_at("error") == "not_later"

    for service in ["web", "db"] { _ = post_set_aside(rae, incident, service, start_ms) }
    expect list_of(rae, incident).set_aside.map(it => it.service) == ["db", "web"]
    expect rae.get("/pages{incident}").contains("2 failures are set aside")
  })
}

test "a path says which end is set aside, before it says that one has no report" {
  with_server(() => {
    Outage { rae, incident, .. } = new_outage([], [("db", 0), ("mail", 100)])
    _ = post_set_aside(rae, incident, "mail", start_ms + 100)
    for (ends, words) in [
      ("from=mail&to=dns", "The failure that this path starts from is set aside."),
      ("from=dns&to=mail", "The failure that this path leads to is set aside."),
      ("from=mail&to=mail", "The failure that this path starts from is set aside."),
    ] {
      (refused, page) = (rae.get("{incident}/path?{ends}"), rae.get("/pages{incident}/path?{ends}"))
      expect refused.status() == 409 and refused.text_at("error") == "set_aside"
      expect refused.text_at("message") == words and page.status() == 200 and page.contains(words)
    }

    expect rae.get("{incident}/path?from=dns&to=cdn").status() == 404
    unreported = rae.get("/pages{incident}/path?from=dns&to=cdn")
    expect unreported.status() == 200 and unreported.contains("dns has no report")
    expect unreported.contains("1 failure is set aside")
  })
}
