import json
import server/scenarios { Reply, anonymous, write_bytes }
import ./model
import ./scenes {
  Outage, chain, edge_json, new_outage, post_anomaly, post_edges, post_set_aside, post_tolerance,
  report_all, small_outage, start_ms, with_server,
}

with scenarios

test "the incident's page sets the first to fail apart, and leads to the reasons" {
  with_server(() => {
    Outage { root, probe, incident, .. } = small_outage()
    _ = post_anomaly(probe, incident, "api", start_ms + 18)
    shown = root.get("/pages{incident}")
    (first, rest) = shown.body.cut_text("but others failed before them")
    expect first.contains("explanation?service=db") and not first.contains("service=web")
    expect (rest else "").contains(
      "web failed 2 ms later. Too soon: every path takes at least 5 ms."
    )
    expect shown.contains("{incident}/events") and root.get("/live.js").status() == 200

    why = root.get("/pages{incident}/explanation?service=db")
    expect why.contains("db is a possible origin") and why.contains("A path takes 15 to 30 ms.")
    expect root.get("/pages{incident}/path?from=db&to=web").contains("<td>api</td><td>web</td>")
    expect anonymous().get("/pages{incident}").contains("<h1>Log in</h1>")
  })
}

test "a service's name can't add markup" {
  with_server(() => {
    Outage { root, probe, incident, .. } = small_outage()
    _ = post_anomaly(probe, incident, "<img>", start_ms + 10)
    for page in ["", "/explanation?service=db", "/path?from=db&to=%3Cimg%3E"] {
      body = root.get("/pages{incident}{page}").body
      expect body.contains("&lt;img&gt;") and not body.contains("<img>")
    }
  })
}

test "the page warns when its list is incomplete" {
  with_server(() => {
    Outage { root, probe, incident, .. } = small_outage()
    expect not root.get("/pages{incident}").contains("This list is incomplete")

    // No path through the knot has an odd delay, and there are too many to try.
    _ = post_edges(root, model.knot().map(edge => json.encode(edge)))
    report_all(probe, incident, [("k0", 1_000), ("k1", 1_025)])
    expect root.get("/pages{incident}").contains("This list is incomplete")
    expect root.get("/pages{incident}/explanation?service=k0").contains("k0 is undecided")
  })
}

// test/live.py runs the script itself, on a fake page that has these parts.
test "each page has what live.js looks for, and its stream sends what that listens for" {
  with_server(() => {
    Outage { root, incident, .. } = small_outage()
    for page in ["", "/explanation?service=db", "/path?from=db&to=web"] {
      (before, after) = root.get("/pages{incident}{page}").body.cut_text("</main>")
      expect before.contains("<main>")
      expect before.contains(`<link rel="alternate" type="text/event-stream" href="` + incident)
      expect (after else "").starts_with(
        "<p id='notice' class='warning' role='status' hidden></p><script src='/live.js'></script>"
      )
    }

    expect root.get("/live.js").body == script
    expect root.stream("{incident}/events").next(1s).header("event") == "changed"

    // The script takes a page without a notice for a failure.
    expect not anonymous().get("/pages{incident}").contains("id='notice'")
  })
}

test "the stream's bytes are what live.js looks for, and a quiet one gets pings" {
  with_server(() => {
    incident = small_outage().incident
    login = anonymous().post("/login", `{"name":"root","password":"root password"}`)
    cookie = login.header("set-cookie").cut(';').0
    request = "GET {incident}/events HTTP/1.1\r\nhost: localhost\r\ncookie: {cookie}\r\n\r\n"
    expect write_bytes("tab", request, 1s).bytes().contains("event: changed\n")
    for _ in 0..3 {
      expect write_bytes("tab", "", 16s).bytes().contains(": ping")
    }
  })
}

test "each kind of finding, and each edge of a path, is shown with its own numbers" {
  with_server(() => {
    Outage { root, probe, incident, .. } = small_outage()
    others = [edge_json("db", "soon", 7, 9), edge_json("db", "late", 7, 9)]
    _ = post_edges(root, others + [edge_json("db", "gap", 1, 2), edge_json("api", "gap", 1, 2)])
    report_all(probe, incident, [("alone", 1), ("gap", 5), ("soon", 6), ("late", 10)])

    why = root.get("/pages{incident}/explanation?service=db")
    expect why.contains("db is ruled out")
    for row in [
      "alone</td><td>1</td><td>No path leads there.",
      "gap</td><td>5</td><td>Paths lead there, but none allows that delay.",
      "soon</td><td>6</td><td>Too soon: every path takes at least 7 ms.",
      "late</td><td>10</td><td>Too late: no path takes more than 9 ms.",
      "web</td><td>20</td><td>A path takes 15 to 30 ms.",
    ] {
      expect why.contains(row)
    }

    expect why.contains("{incident}/path?from=db&amp;to=web")
    first = "<tr><td>db</td><td>api</td><td>10</td><td>20</td></tr>"
    second = "<tr><td>api</td><td>web</td><td>5</td><td>10</td></tr>"
    expect root.get("/pages{incident}/path?from=db&to=web").contains(first + second)
  })
}

test "each page says when there's a tolerance, and when a path fits only by it" {
  with_server(() => {
    Outage { root, rae, incident, .. } = new_outage(chain(), [("db", 0), ("api", 70), ("web", 430)])
    pages = ["", "/explanation?service=db", "/path?from=db&to=web"]
    for page in pages {
      expect not rae.get("/pages{incident}{page}").contains("has a tolerance")
    }

    _ = post_tolerance(rae, incident, 30)
    for page in pages {
      expect rae.get("/pages{incident}{page}").contains("This incident has a tolerance of 30 ms.")
    }

    why = rae.get("/pages{incident}/explanation?service=db")
    expect why.contains("A path takes 100 to 200 ms. It fits only by the tolerance.")
    expect rae.get("/pages{incident}/path?from=db&to=web")
      .contains("The delay was 430 ms. A path takes 200 to 400 ms. It fits only by the tolerance.")

    // Each delay is now at one end of its path's bounds.
    _ = post_edges(root, [edge_json("db", "api", 70, 230)])
    why_now = rae.get("/pages{incident}/explanation?service=db")
    expect why_now.contains("db is a possible origin") and not why_now.contains("fits only")
  })
}

test "a path that fits only by the tolerance isn't shown if another fits without it" {
  with_server(() => {
    Outage { root, rae, probe, incident } = new_outage(chain(), [("db", 0), ("web", 351)])
    by_api = [edge_json("db", "api", 100, 150), edge_json("api", "web", 100, 150)]
    _ = post_edges(root, by_api + [edge_json("db", "web", 100, 200)])
    _ = post_tolerance(rae, incident, 50)
    (why, path) = ("{incident}/explanation?service=db", "{incident}/path?from=db&to=web")
    expect rae.get(why).text_at("standing") == "ruled_out"
    expect rae.get(why).text_at("failures.0.outcome") == "too_late"

    for (delay_ms, least_ms, greatest_ms, first_stop) in [
      (250, 200, 300, "api"),
      (70, 100, 200, "web"),
    ] {
      _ = post_anomaly(probe, incident, "web", start_ms + delay_ms)
      (told, shown) = (rae.get(why), rae.get(path))
      expect told.int_at("failures.0.least_ms") == least_ms
      expect told.int_at("failures.0.greatest_ms") == greatest_ms
      expect shown.json_at("failure") == told.json_at("failures.0")
      expect shown.text_at("path.0.to") == first_stop
      for page in [why, path] {
        expect rae.get("/pages{page}").contains("It fits only by the tolerance.")
          == (delay_ms == 70)
      }
    }
  })
}

test "the top group has the origins that may be first" {
  with_server(() => {
    Outage { rae, incident, .. } = new_outage(chain(), [("api", 0), ("db", 50), ("web", 300)])
    for tolerance_ms in [50, 49] {
      _ = post_tolerance(rae, incident, tolerance_ms)
      top = rae.get("/pages{incident}").body.cut_text("but others failed before them").0
      expect top.contains("May have failed first")
      expect top.count("explanation?service=") == if tolerance_ms == 50 { 1 } else { 0 }
      expect top.contains("explanation?service=db") == (tolerance_ms == 50)
    }
  })
}

// test/live.py shows that an update replaces the main element, and nothing else.
test "the field for a tolerance is outside the part that live updates replace" {
  with_server(() => {
    Outage { root, incident, .. } = small_outage()
    (before, after) = root.get("/pages{incident}").body.cut_text("<main>")
    expect before.contains(`name="tolerance_ms"`) and not (after else "").contains("tolerance_ms")
  })
}

test "each page says when something is set aside, and one that's about it stays live" {
  with_server(() => {
    Outage { rae, incident, .. } = new_outage(chain(), [("db", 0), ("api", 5), ("web", 300)])
    pages = [
      ("", "Possible origins"),
      ("/explanation?service=db", "db is a possible origin"),
      ("/path?from=db&to=web", "<td>api</td><td>web</td>"),
      ("/explanation?service=api", "api is set aside"),
      ("/path?from=api&to=web", "The failure that this path starts from is set aside."),
      ("/path?from=db&to=api", "The failure that this path leads to is set aside."),
    ]

    _ = post_set_aside(rae, incident, "api", start_ms + 5)
    _ = post_tolerance(rae, incident, 1)
    for (page, words) in pages {
      shown = rae.get("/pages{incident}{page}")
      expect shown.status() == 200 and shown.contains(words) and shown.contains("id='notice'")
      expect shown.contains("1 failure is set aside") and shown.contains("a tolerance of 1 ms")
    }

    _ = rae.delete("{incident}/set_aside?service=api")
    for (page, _) in pages {
      expect not rae.get("/pages{incident}{page}").contains("is set aside")
    }
  })
}

fn main_of(page: Reply) -> Text {
  expect page.header("content-type").starts_with("text/html")
  (page.body.cut_text("<main>").1 else "").cut_text("</main>").0
}

test "each page of an incident that's gone says so, and links to the list of incidents" {
  with_server(() => {
    Outage { root, incident, .. } = small_outage()
    gone = if each(true, false) {
      scenes.post_merge(root, scenes.new_incident(root), incident)
    } else {
      root.delete(incident)
    }

    expect gone.status() == 204
    for page in ["", "/explanation?service=db", "/path?from=db&to=web"] {
      shown = root.get("/pages{incident}{page}")
      expect shown.status() == 404
      expect main_of(shown).contains("It may have been deleted or merged into another.")
      expect main_of(shown).contains(`<a href="/">`) and not shown.contains("live.js")
      expect main_of(shown).contains(`id="missing"`)  // live.js looks for this.
    }

    for route in ["/origins", "/explanation?service=db", "/path?from=db&to=web", "/events"] {
      reply = root.get("{incident}{route}")
      expect reply.status() == 404 and reply.text_at("error") == "not_found"
    }
  })
}

// Returns the content of a page that live.js would show, and would go on following.
fn live_content(page: Reply, incident: Str) -> Text {
  expect page.status() == 200 and page.contains("id='notice'")
  expect main_of(page).contains("<a href=\"/pages{incident}\">")
  main_of(page)
}

test "an explanation or a path with no subject says why, until it has one again" {
  with_server(() => {
    Outage { root, rae, probe, incident } = new_outage(chain(), [("db", 0), ("api", 150)])
    (why, path) = ("{incident}/explanation?service=db", "{incident}/path?from=db&to=api")

    _ = post_anomaly(probe, incident, "api", start_ms - 5)
    out_of_order = live_content(rae.get("/pages{path}"), incident)
    expect out_of_order.contains("api didn't fail after db") and not out_of_order.contains("<td>")
    expect rae.get(path).status() == 409 and rae.get(path).text_at("error") == "not_later"

    expect root.delete("{incident}/anomalies?service=db").status() == 204
    for route in [why, path, "{incident}/path?from=api&to=db"] {
      expect live_content(rae.get("/pages{route}"), incident).contains("db has no report")
      expect rae.get(route).status() == 404 and rae.get(route).text_at("error") == "not_found"
    }

    _ = post_anomaly(probe, incident, "db", start_ms - 155)
    expect live_content(rae.get("/pages{why}"), incident).contains("db is a possible origin")
    expect live_content(rae.get("/pages{path}"), incident).contains("<td>db</td><td>api</td>")
  })
}

type Fate = unreported | early | late | set_aside

// An open page keeps its old content unless it gets a page, so there has to be one in every state.
test "whatever became of its subject, a page is a page, and has an answer just if its route does" {
  with_server(() => {
    Outage { root, rae, probe, incident } = new_outage(chain(), [])
    for service in ["db", "api"] {
      fate = each(Fate.all)
      if fate is :unreported { continue }
      at_ms = if fate is :late { start_ms + 150 } else { start_ms }
      _ = post_anomaly(probe, incident, service, at_ms)
      if fate is :set_aside { _ = post_set_aside(rae, incident, service, at_ms) }
    }

    answers = [
      ("/explanation?service=db", "Later failures"),
      ("/path?from=db&to=api", "The delay was"),
      ("/path?from=db&to=db", "The delay was"),
    ]

    for (route, words) in answers {
      shown = live_content(rae.get("/pages{incident}{route}"), incident)
      expect shown.contains(words) == (rae.get("{incident}{route}").status() == 200)
      expect not shown.contains(`id="missing"`)
    }

    _ = root.delete(incident)
    for (route, _) in answers {
      shown = rae.get("/pages{incident}{route}")
      expect shown.status() == 404 and main_of(shown).contains(`id="missing"`)
    }
  })
}
