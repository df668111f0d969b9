// Starts the built server and calls it, for the scripts in test/.
import error
import exec
import json { Json }
import settings
import web

pub const password = "a long password"

// `extra` is any more settings.
pub fn start(extra: [exec.Variable] = []) -> exec.Child {
  program = settings.program("PROGRAM") else panic("PROGRAM isn't set")
  var env: List<exec.Variable> = [
    exec.Variable { name: "ADMIN_NAME", value: "root" },
    exec.Variable { name: "ADMIN_PASSWORD", value: password },
  ]

  env.extend(extra)
  options = exec.Start { env, output: :pipe, overrides: exec.any_environment() }
  :started(server) = exec.start(program, options) else panic("the server didn't start")
  if Exec.stream(server, :output)?.next() is none { panic("the server didn't start") }
  server
}

// A client, and the header that says who it is.
pub type Caller { url: Url, header: Text, value: Text }

pub fn log_in(name: Str) -> Caller {
  url = settings.url("URL") else panic("URL isn't set")
  api = web.Client { site: web.site(url) }
  login = json.object().put("name", name).put("password", password).finish()
  reply = api.post("/login", :bytes("application/json", login))
  cookie = reply.header("set-cookie") else panic("there's no session")
  Caller { url, header: "cookie", value: cookie.cut(';').0 }
}

pub fn Caller.new_agent(self) -> Caller {
  key = @call("POST", "/agents", `{"label":"probe"}`).at("key").text()
  Caller { url: @url, header: "authorization", value: "Bearer {key}" }
}

pub fn Caller.send(self, method: Str, path: Url, body: Str = "") -> web.Response {
  api = web.Client { site: web.site(@url) }
  api.request(path, web.Request {
    method,
    headers: [(@header, @value)],
    body: if body == "" { :empty } else { :bytes("application/json", body) },
    timeout: 120s,
    max_body: 64 << 20,
    credential_headers: web.allow_credential_headers(),
  })
}

pub fn Caller.call(self, method: Str, path: Url, body: Str = "") -> json.Doc {
  response = @send(method, path, body)
  if response.status == 204 { json.parse("null") } else { response.json() }
}

pub data Anomaly is Json { service: Text, at_ms: Int }

// If the report is refused, this fails with the status as its error's code.
pub fn Caller.report(self, id: Str, anomaly: Anomaly) {
  _ = @call("POST", "/incidents/{id}/anomalies", json.encode(anomaly))
}

// Opens an incident, reports these anomalies to it, and returns its id.
pub fn Caller.open_incident(self, anomalies: [Anomaly] = []) -> Text {
  id = @call("POST", "/incidents", `{"title":"Outage"}`).at("id").text()
  for anomaly in anomalies { @report(id, anomaly) }
  id
}

// As many anomalies as an incident can have, with the longest names, which begin with the prefix.
pub fn most_anomalies(prefix: Str = "", at_ms: Int = 0) -> List<Anomaly> {
  List.filled_by(1_000, i => Anomaly { service: "{prefix}{i}".pad_end(200, 'x'), at_ms })
}

// Fills incidents until this agent gets 507.
pub fn Caller.fill_memory(self) {
  for _ in 0..100 {
    _ = @open_incident(most_anomalies()) catch error.Error { code: "507", .. } { return }
  }

  panic("the memory never filled")
}

pub fn insist(holds: Bool, what: Literal) {
  if not holds { panic(what) }
}
