// Steps that the server's scenario tests share.
import json
import server/scenarios { Reply, TestClient, anonymous, as_user }
import ./main

pub fn with_server(scene: fn()) {
  scenarios.run(main.main, settings: ["ADMIN_NAME=root", "ADMIN_PASSWORD=root password"], scene)
}

pub fn log_in(name: Str) -> TestClient {
  login = json.object().put("name", name).put("password", "{name} password").finish()
  as_user(name).with_login(anonymous().post("/login", login))
}

pub fn edge_json(from: Str, to: Str, least_ms: Int, greatest_ms: Int) -> Text {
  ends = json.object().put("from", from).put("to", to)
  ends.put("least_ms", least_ms).put("greatest_ms", greatest_ms).finish()
}

pub fn post_edges(client: TestClient, edges: [Text]) -> Reply {
  client.post("/edges", `{"edges":[` + edges.join(",") + "]}")
}
