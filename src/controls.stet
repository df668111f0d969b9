// The forms with which responders change how an incident is judged. Each does what its JSON route
// does, and then returns to the incident's page.
import error
import markup
import server/http { Request, Response, SignedIn }
import server/verbs { Verbs }
import ./addresses { incident_page }
import ./facts { Service, Tolerance, UnixMs }
import ./incidents { NewTolerance }
import ./layout
import ./queries { Named }
import ./set_aside { Seen }
import ./state { database }

pub fn add_routes(edit router: http.Router<Text>) {
  router.with_errors(refusal_page, group => {
    group.write("POST /pages/incidents/:id/tolerance", set_tolerance)
    group.write("POST /pages/incidents/:id/set_aside", set_aside_row)
    group.write("POST /pages/incidents/:id/bring_back", bring_back)
  })
}

// Live updates leave this alone, so it doesn't show the stored tolerance, which would go stale.
pub fn tolerance_form(id: Str) -> Html {
  """
    <form id="tolerance" method="post" action="{incident_page(id)}/tolerance">
    <label>New tolerance (ms)
    <input name="tolerance_ms" type="number" min="0" max="3600000" required></label>
    <button>Change the tolerance</button></form>
    """
}

data Typed is http.Form { tolerance_ms: Tolerance }

fn set_tolerance(caller: SignedIn<Text>, request: Request, id: Str, typed: Typed) -> Response {
  _ = incidents.set_tolerance(caller, request, id, NewTolerance {
    tolerance_ms: typed.tolerance_ms,
  })

  http.redirect(incident_page(id))
}

// The service is in the address, since a browser would change any line break in a field.
pub fn set_aside_button(id: Str, service: Str, at_ms: Int) -> Html {
  """
    <form method="post" action="{incident_page(id)}/set_aside?service={service}&amp;at_ms={at_ms}">
    <button aria-label="Set aside {service}">Set aside</button></form>
    """
}

data Row is http.Query { service: Service, at_ms: UnixMs }

fn set_aside_row(caller: SignedIn<Text>, request: Request, id: Str, row: Row) -> Response {
  _ = set_aside.add(caller, request, id, Seen { service: row.service, at_ms: row.at_ms })
  http.redirect(incident_page(id))
}

pub fn bring_back_button(id: Str, service: Str) -> Html {
  """
    <form method="post" action="{incident_page(id)}/bring_back?service={service}">
    <button aria-label="Bring back {service}">Bring back</button></form>
    """
}

fn bring_back(caller: SignedIn<Text>, request: Request, id: Str, named: Named) -> Response {
  _ = set_aside.remove(caller, request, id, named)
  http.redirect(incident_page(id))
}

fn refusal_page(request: Request, failure: error.Error) -> Response {
  if failure.status == 401 { fail failure }  // The server's own response asks them to log in.
  id = addresses.incident_in(request.path) else panic("each form's path has its incident")
  why: Html = if database.state().incidents.has(id) {
    """
      <p class="warning">{failure.public_message()}</p>
      <p><a href="{incident_page(id)}">Back to the incident</a></p>
      """
  } else {
    layout.missing_incident
  }

  layout.document(failure.status, "Nothing was changed", "<h1>Nothing was changed</h1>{why}")
}
