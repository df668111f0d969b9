// Steps that the server's scenario tests share.
import json
import server/scenarios { Reply, TestClient, anonymous, as_user }
import ./answers { OriginList }
import ./main

pub fn with_server(scene: fn()) {
  scenarios.run(main.main, settings: ["ADMIN_NAME=root", "ADMIN_PASSWORD=root password"], scene)
}

pub fn post_login(name: Str) -> Reply {
  login = json.object().put("name", name).put("password", "{name} password").finish()
  anonymous().post("/login", login)
}

pub fn logged_in(name: Str) -> TestClient { as_user(name).with_login(post_login(name)) }

// Returns the path by which an admin removes this person.
pub fn person_path(name: Str) -> Text { "/people/{post_login(name).text_at("id")}" }

pub fn edge_json(from: Str, to: Str, least_ms: Int, greatest_ms: Int) -> Text {
  ends = json.object().put("from", from).put("to", to)
  ends.put("least_ms", least_ms).put("greatest_ms", greatest_ms).finish()
}

pub fn post_edges(client: TestClient, edges: [Text]) -> Reply {
  client.post("/edges", `{"edges":[` + edges.join(",") + "]}")
}

pub fn post_person(admin: TestClient, name: Str, role: Str) -> Reply {
  login = json.object().put("name", name).put("password", "{name} password")
  admin.post("/people", login.put("role", role).finish())
}

// Has the admin add someone, and returns them logged in. Passing `root` saves a login, and a
// simulation tries more orders if its scene is shorter.
pub fn new_person(name: Str, role: Str, root: TestClient? = none) -> TestClient {
  expect post_person(root else logged_in("root"), name, role).status() == 201
  logged_in(name)
}

// Has the admin make a key, and returns a client that sends it.
pub fn new_agent(label: Str, root: TestClient? = none) -> TestClient {
  made = (root else logged_in("root")).post("/agents", json.object().put("label", label).finish())
  as_user(label).with_header("authorization", "Bearer {made.text_at("key")}")
}

pub fn post_incident(client: TestClient, title: Str = "Outage") -> Reply {
  client.post("/incidents", json.object().put("title", title).finish())
}

// Returns the new incident's path.
pub fn new_incident(client: TestClient, title: Str = "Outage") -> Text {
  "/incidents/{post_incident(client, title).text_at("id")}"
}

pub fn post_anomaly(agent: TestClient, incident: Str, service: Str, at_ms: Int) -> Reply {
  anomaly = json.object().put("service", service).put("at_ms", at_ms)
  agent.post("{incident}/anomalies", anomaly.finish())
}

pub fn post_tolerance(client: TestClient, incident: Str, tolerance_ms: Int) -> Reply {
  client.post("{incident}/tolerance", json.object().put("tolerance_ms", tolerance_ms).finish())
}

pub fn post_set_aside(client: TestClient, incident: Str, service: Str, at_ms: Int) -> Reply {
  seen = json.object().put("service", service).put("at_ms", at_ms)
  client.post("{incident}/set_aside", seen.finish())
}

pub fn post_merge(client: TestClient, kept: Str, duplicate: Str) -> Reply {
  from = duplicate.trim_prefix("/incidents/")
  client.post("{kept}/merge", json.object().put("from", from).finish())
}

pub fn list_of(client: TestClient, incident: Str) -> OriginList {
  json.decode<OriginList>(client.get("{incident}/origins").body)
}

pub fn named(client: TestClient, incident: Str) -> List<Text> {
  list_of(client, incident).origins.map(it => it.service)
}

pub const start_ms = 1_800_000_000_000

// Each service fails so many milliseconds after `start_ms`.
pub fn report_all(agent: TestClient, incident: Str, failures: [(Str, Int)]) {
  for (service, ms) in failures {
    expect post_anomaly(agent, incident, service, start_ms + ms).status() == 200
  }
}

// A failure spreads from db to api and on to web, each in 100 to 200 ms.
pub fn chain() -> List<Text> {
  [edge_json("db", "api", 100, 200), edge_json("api", "web", 100, 200)]
}

// root is the admin, rae is a responder, and probe is the agent that has reported the failures.
pub data Outage { root: TestClient, rae: TestClient, probe: TestClient, incident: Text }

pub fn new_outage(edges: [Text], failures: [(Str, Int)]) -> Outage {
  root = logged_in("root")
  (rae, probe) = (new_person("rae", "responder", root), new_agent("probe", root))
  incident = new_incident(rae)
  expect post_edges(root, edges).status() == 204
  report_all(probe, incident, failures)
  Outage { root, rae, probe, incident }
}

// db explains web, by way of api, which hasn't been reported.
pub fn small_outage() -> Outage {
  edges = [edge_json("db", "api", 10, 20), edge_json("api", "web", 5, 10)]
  new_outage(edges, [("db", 0), ("web", 20)])
}
