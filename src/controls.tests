import server/scenarios { Reply, TestClient, anonymous }
import ./scenes {
  Outage, chain, list_of, named, new_outage, post_anomaly, post_set_aside, start_ms, with_server,
}

with scenarios

// Returns where the form with this button is sent, as the incident's page has it now.
fn action_of(client: TestClient, incident: Str, button: Str) -> Text {
  forms = client.get("/pages{incident}").body.split_text("<form ").list()
  form = forms.first_where(it => it.cut_text("</form>").0.contains(button)) else panic("no form")
  action = form.cut_text(`method="post" action="`).1 else panic("the form isn't posted")
  action.cut('"').0.replace("&amp;", "&")
}

// Sends that form, and returns the page that a browser would then show.
fn press(client: TestClient, incident: Str, button: Str, fields: Str = "") -> Reply {
  sent = client.post(action_of(client, incident, button), fields, :form)
  expect sent.status() == 303 and sent.header("location") == "/pages{incident}"
  client.get(sent.header("location"))
}

test "a responder changes the tolerance from the incident's page" {
  with_server(() => {
    Outage { rae, incident, .. } = new_outage(chain(), [("db", 0), ("api", 5), ("web", 300)])
    shown = press(rae, incident, "Change the tolerance", "tolerance_ms=100")
    expect shown.contains("This incident has a tolerance of 100 ms.")
    expect named(rae, incident) == ["db", "api", "web"]
  })
}

test "a bad tolerance is refused in words, and so is one from a stranger or another site" {
  with_server(() => {
    Outage { rae, incident, .. } = new_outage(chain(), [])
    action = "/pages{incident}/tolerance"
    for bad in ["", "-1", "1.5", "3600001"] {
      refused = rae.post(action, "tolerance_ms={bad}", :form)
      expect refused.status() == 400 and refused.contains("Nothing was changed")
      expect refused.contains("/pages{incident}")
    }

    expect anonymous().post(action, "tolerance_ms=1", :form).contains("<h1>Log in</h1>")
    forged = rae.with_header("sec-fetch-site", "cross-site").post(action, "tolerance_ms=1", :form)
    expect forged.status() == 403 and list_of(rae, incident).tolerance_ms == 0
  })
}

test "a responder sets a failure aside from the incident's page, and brings it back" {
  with_server(() => {
    Outage { rae, incident, .. } = new_outage(chain(), [("db", 0), ("api", 5), ("web", 300)])
    expect named(rae, incident) == ["web"]
    shown = press(rae, incident, "Set aside api")
    expect named(rae, incident) == ["db", "web"]
    expect rae.get("{incident}/path?from=db&to=web").text_at("path.0.to") == "api"
    listed = shown.body.cut_text("<h2>Set aside</h2>").1 else ""
    expect listed.contains("<td>api</td>") and listed.contains("Set aside by rae.")

    expect not press(rae, incident, "Bring back api").contains("<h2>Set aside</h2>")
    expect named(rae, incident) == ["web"]
  })
}

test "the buttons work whatever a service is called" {
  with_server(() => {
    Outage { rae, probe, incident, .. } = new_outage(chain(), [])
    service = "\"><img> a+b&at_ms=1#é%20\n"
    _ = post_anomaly(probe, incident, service, start_ms)
    expect not press(rae, incident, ">Set aside<").body.contains("<img>")
    expect list_of(rae, incident).set_aside.map(it => it.service) == [service]
    expect not press(rae, incident, ">Bring back<").body.contains("<img>")
    expect named(rae, incident) == [service]
  })
}

test "a button from an old page can't set aside a time that its reader hasn't seen" {
  with_server(() => {
    Outage { rae, probe, incident, .. } = new_outage(chain(), [("db", 0)])
    action = action_of(rae, incident, "Set aside db")
    _ = post_anomaly(probe, incident, "db", start_ms - 1)
    refused = rae.post(action, "", :form)
    expect refused.status() == 409 and refused.contains("Nothing was changed")
    expect refused.contains("now at another time") and named(rae, incident) == ["db"]
  })
}

test "a form from an incident that's gone says so, and leads to the list of incidents" {
  with_server(() => {
    Outage { root, rae, incident, .. } = new_outage(chain(), [("db", 0)])
    action = action_of(rae, incident, each("Set aside db", "Change the tolerance"))
    _ = root.delete(incident)
    refused = rae.post(action, "tolerance_ms=1", :form)
    expect refused.status() == 404 and refused.contains("Nothing was changed")
    expect refused.contains("deleted or merged") and refused.contains(`<a href="/">`)
  })
}

test "bringing back a failure that isn't set aside says so, and leads back to the incident" {
  with_server(() => {
    Outage { rae, incident, .. } = new_outage([], [("db", 0), ("mail", 100)])
    _ = post_set_aside(rae, incident, "mail", start_ms + 100)
    refused = rae.post("/pages{incident}/bring_back?service=db", "", :form)
    expect refused.status() == 404 and refused.contains("Nothing was changed")
    expect refused.contains("failure isn't set aside") and not refused.contains("merged")
    expect refused.body.contains("<a href=\"/pages{incident}\">")
  })
}
