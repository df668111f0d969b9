// The web pages for logging in and choosing an incident.
import markup
import server/http { Anyone, NoLimit, Request, Response, SignedIn }
import server/members
import server/verbs { Verbs }
import ./addresses { incident_page }
import ./incidents { Wanted }
import ./layout
import ./state { database }

pub fn add_routes(edit router: http.Router<Text>) {
  router.read("GET /", home)
  router.write("POST /pages/logout", log_out)
  router.with(members.slow, group => group.write("POST /pages/login", log_in))
}

// Asks a stranger to log in. It says so if they've just tried.
pub fn login_page(request: Request) -> Response {
  warning: Html = if request.path == "/pages/login" {
    "<p class='warning'>The name or the password is wrong.</p>"
  } else {
    ""
  }

  layout.document(
    401,
    "Log in",
    """
      <h1>Log in</h1>{warning}
      <form method="post" action="/pages/login">
      <label>Name <input name="name" required></label>
      <label>Password <input name="password" type="password" required></label>
      <button>Log in</button></form>
      """,
  )
}

fn log_in(_: Anyone<NoLimit>, request: Request) -> Response {
  members.log_in(request, members.login_in(request, "name"), database, (_, _) => http.redirect("/"))
}

fn log_out(caller: SignedIn<Text>, request: Request) -> Response {
  members.log_out(request, caller, database, http.redirect("/"))
}

fn home(_: SignedIn<Text>, request: Request, wanted: Wanted) -> Response {
  found = database.read(request, state => incidents.newest_first(state, wanted.cursor))
  var rows = List<Html>()
  for incident in found.incidents {
    opened = "{incident.opened_at}"
    rows.push(
      "<tr><td><a href='{incident_page(incident.id)}'>{incident.title}</a></td><td>{opened}</td></tr>"
    )
  }

  older: Html = if found.next is some(next) {
    "<p><a href='/?cursor={next}'>Older</a></p>"
  } else {
    ""
  }

  listed = layout.table_of(["Incident", "Opened"], rows)
  layout.member_page("Incidents", "{listed}{older}")
}
