// The forms with which responders change how an incident is judged. Each does what its JSON route
// does, and then returns to the incident's page.
import error
import markup
import server/http { Request, Response, SignedIn }
import server/verbs { Verbs }
import ./facts { Tolerance }
import ./incidents { NewTolerance }
import ./layout

pub fn add_routes(edit router: http.Router<Text>) {
  router.with_errors(refusal_page, group => {
    group.write("POST /pages/incidents/:id/tolerance", set_tolerance)
  })
}

// Live updates leave this alone, so it doesn't show the stored tolerance, which would go stale.
pub fn tolerance_form(id: Str) -> Html {
  """
    <form id="tolerance" method="post" action="/pages/incidents/{id}/tolerance">
    <label>New tolerance (ms)
    <input name="tolerance_ms" type="number" min="0" max="3600000" required></label>
    <button>Change the tolerance</button></form>
    """
}

data Typed is http.Form { tolerance_ms: Tolerance }

fn set_tolerance(caller: SignedIn<Text>, request: Request, id: Str, typed: Typed) -> Response {
  _ = incidents.set_tolerance(caller, request, id, NewTolerance {
    tolerance_ms: typed.tolerance_ms,
  })

  http.redirect("/pages/incidents/{id}")
}

fn refusal_page(request: Request, failure: error.Error) -> Response {
  if failure.status == 401 { fail failure }  // The server's own response asks them to log in.
  id = request.path.split('/').get(3) else panic("each form's path has its incident")
  layout.document(
    failure.status,
    "Nothing was changed",
    """
      <h1>Nothing was changed</h1><p class="warning">{failure.public_message()}</p>
      <p><a href="/pages/incidents/{id}">Back to the incident</a></p>
      """,
  )
}
