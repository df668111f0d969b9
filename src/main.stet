// A server that names the services where an outage may have begun. NOTES.md lists the rules that
// must always hold, and README.md says how each is checked.

import cores
import error
import settings
import system
import server/auth
import server/config
import server/http
import server/members
import server/saved_state
import ./access { Role }
import ./accounts
import ./agents
import ./analysis_routes
import ./anomalies
import ./controls
import ./edges
import ./home_page
import ./incident_pages
import ./incidents
import ./merge
import ./set_aside
import ./state { database }

fn add_routes(edit router: http.Router<Text>) {
  accounts.add_routes(edit router)
  agents.add_routes(edit router)
  edges.add_routes(edit router)
  incidents.add_routes(edit router)
  merge.add_routes(edit router)
  anomalies.add_routes(edit router)
  set_aside.add_routes(edit router)
  analysis_routes.add_routes(edit router)
  home_page.add_routes(edit router)
  incident_pages.add_routes(edit router)
  controls.add_routes(edit router)
  router.health("/healthz", () => true)
}

fn sign_in(request: http.SignInRequest) -> auth.SignIn<Text> {
  members.identify_caller(request, database.members())
}

// Makes the response for every failure. A page asks a stranger to log in, and all else is JSON.
fn error_response(request: http.Request, failure: error.Error) -> http.Response {
  is_page = request.path == "/" or request.path.starts_with("/pages/")
  if is_page and failure.status == 401 { return home_page.login_page(request) }
  http.coded_errors(request, failure)
}

fn main() {
  system.private_file_modes()  // so that this machine's other users can't read what it saves
  host = settings.host("HOST") else "127.0.0.1"
  port = settings.port("PORT") else 8080
  http_config = http.Config { max_body: 65_536, staff_role: Role.admin.rank, logged_params: ["id"] }

  // Check the settings first, since opening the data may upgrade it, and that can't be undone.
  http_config.validate(host)

  // Sessions are cookies, so that a browser sends them with each page and its event stream.
  options = saved_state.Options { members: members.Options { token_transport: :cookie } }
  with saved_state.Store = database.open(options) {
    members.add_admin_from_env("ADMIN_NAME", "ADMIN_PASSWORD", database, role: Role.admin.rank)
    cores.each(config.core_count(port), _ => {
      http.serve(
        host,
        port,
        http_config,
        sign_in,
        error_response,
        add_routes,
        store: database.upkeep(),
      )
    })
  }
}
