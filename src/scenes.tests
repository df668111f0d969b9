// Steps that the server's scenario tests share.
import json
import server/scenarios { Reply, TestClient, anonymous, as_user }
import ./answers { OriginList }
import ./main

pub fn with_server(scene: fn()) {
  scenarios.run(main.main, settings: ["ADMIN_NAME=root", "ADMIN_PASSWORD=root password"], scene)
}

pub fn post_login(name: Str) -> Reply {
  login = json.object().put("name", name).put("password", "{name} password").finish()
  anonymous().post("/login", login)
}

pub fn logged_in(name: Str) -> TestClient { as_user(name).with_login(post_login(name)) }

// Returns the path by which an admin removes this person.
pub fn person_path(name: Str) -> Text { "/people/{post_login(name).text_at("id")}" }

pub fn edge_json(from: Str, to: Str, least_ms: Int, greatest_ms: Int) -> Text {
  ends = json.object().put("from", from).put("to", to)
  ends.put("least_ms", least_ms).put("greatest_ms", greatest_ms).finish()
}

pub fn post_edges(client: TestClient, edges: [Text]) -> Reply {
  client.post("/edges", `{"edges":[` + edges.join(",") + "]}")
}

pub fn post_person(admin: TestClient, name: Str, role: Str) -> Reply {
  login = json.object().put("name", name).put("password", "{name} password")
  admin.post("/people", login.put("role", role).finish())
}

// Has the admin add someone, and returns them logged in.
pub fn new_person(name: Str, role: Str) -> TestClient {
  expect post_person(logged_in("root"), name, role).status() == 201
  logged_in(name)
}

// Has the admin make a key, and returns a client that sends it.
pub fn new_agent(label: Str) -> TestClient {
  key = logged_in("root").post("/agents", json.object().put("label", label).finish()).text_at("key")
  as_user(label).with_header("authorization", "Bearer {key}")
}

// Returns the new incident's path.
pub fn new_incident(client: TestClient) -> Text {
  "/incidents/{client.post("/incidents", `{"title":"Outage"}`).text_at("id")}"
}

pub fn post_anomaly(agent: TestClient, incident: Str, service: Str, at_ms: Int) -> Reply {
  anomaly = json.object().put("service", service).put("at_ms", at_ms)
  agent.post("{incident}/anomalies", anomaly.finish())
}

pub fn post_tolerance(client: TestClient, incident: Str, tolerance_ms: Int) -> Reply {
  client.post("{incident}/tolerance", json.object().put("tolerance_ms", tolerance_ms).finish())
}

pub fn post_set_aside(client: TestClient, incident: Str, service: Str, at_ms: Int) -> Reply {
  seen = json.object().put("service", service).put("at_ms", at_ms)
  client.post("{incident}/set_aside", seen.finish())
}

pub fn post_merge(client: TestClient, kept: Str, duplicate: Str) -> Reply {
  from = duplicate.trim_prefix("/incidents/")
  client.post("{kept}/merge", json.object().put("from", from).finish())
}

pub fn list_of(client: TestClient, incident: Str) -> OriginList {
  json.decode<OriginList>(client.get("{incident}/origins").body)
}

pub fn named(client: TestClient, incident: Str) -> List<Text> {
  list_of(client, incident).origins.map(it => it.service)
}

pub data Outage { root: TestClient, probe: TestClient, incident: Text }

// A failure spreads from db to api in 10 to 20 ms, and on to web in 5 to 10. So far db has failed
// at 1000, and web at 1020.
pub fn new_outage() -> Outage {
  (root, probe) = (logged_in("root"), new_agent("probe"))
  incident = new_incident(root)
  _ = post_edges(root, [edge_json("db", "api", 10, 20), edge_json("api", "web", 5, 10)])
  _ = post_anomaly(probe, incident, "db", 1000)
  _ = post_anomaly(probe, incident, "web", 1020)
  Outage { root, probe, incident }
}

pub const start_ms = 1_800_000_000_000

pub data NoisyOutage { rae: TestClient, probe: TestClient, incident: Text }

// A failure spreads from db to api and on to web, each in 100 to 200 ms. These services have failed
// so long after `start_ms`, and rae is a responder.
pub fn new_noisy_outage(failures: [(Str, Int)]) -> NoisyOutage {
  (rae, probe) = (new_person("rae", "responder"), new_agent("probe"))
  incident = new_incident(rae)
  edges = [edge_json("db", "api", 100, 200), edge_json("api", "web", 100, 200)]
  _ = post_edges(logged_in("root"), edges)
  for (service, ms) in failures { _ = post_anomaly(probe, incident, service, start_ms + ms) }
  NoisyOutage { rae, probe, incident }
}
