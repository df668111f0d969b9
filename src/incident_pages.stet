// The web pages that show an incident's origins and the reasons for them.
import error
import markup
import server/http { Anyone, Request, Response, SignedIn }
import server/verbs { Verbs }
import ./addresses { incident_page }
import ./analysis { Inquiry }
import ./answers { Candidate, LaterFailure }
import ./controls
import ./facts { SetAside, Tolerance }
import ./layout { table_of }
import ./queries { Ends, Named }
import ./state { database }

const script: Literal = embed "live.js"

pub fn add_routes(edit router: http.Router<Text>) {
  router.read("GET /live.js", (_: Anyone) => http.asset("text/javascript", script))
  router.with(analysis.searching, slow => slow.with_errors(missing_page, group => {
    group.read("GET /pages/incidents/:id", origins_page)
    group.read("GET /pages/incidents/:id/explanation", explanation_page)
    group.read("GET /pages/incidents/:id/path", path_page)
  }))
}

// These pages only fail with 404 if there's no such incident.
fn missing_page(_: Request, failure: error.Error) -> Response {
  if failure.status != 404 { fail failure }
  layout.member_page("No such incident", layout.missing_incident, status: 404)
}

fn origins_page(caller: SignedIn<Text>, request: Request, id: Str) -> Response {
  list = analysis.origin_list(caller, request, id)
  first = candidates(id, list.origins.filter(it => it.may_be_first))
  later = candidates(id, list.origins.filter(it => not it.may_be_first))
  how_early = if list.tolerance_ms == 0 { "Failed first" } else { "May have failed first" }
  undecided: Html = if list.undecided.is_empty() {
    ""
  } else {
    """
      <p class="warning">This list is incomplete. These services had too many paths to search, and any of them may be an origin.</p>
      {candidates(id, list.undecided)}
      """
  }

  live_page(
    id,
    Terms { tolerance_ms: list.tolerance_ms, set_aside_count: list.set_aside.size },
    "Possible origins",
    """
      {undecided}
      <h3>{how_early}, and explain every later failure</h3>{first}
      <h3>Explain every later failure, but others failed before them</h3>{later}
      <h2>Ruled out</h2>{candidates(id, list.ruled_out)}
      {set_aside_section(id, list.set_aside)}
      """,
    form: controls.tolerance_form(id),
  )
}

fn candidates(id: Str, listed: [Candidate]) -> Html {
  var rows = List<Html>()
  for it in listed {
    Candidate { service, at_ms, earlier_failures, later_failures, ruled_out_by, .. } = it
    time = "{Moment.from_ms(at_ms)}"
    note = if ruled_out_by is some(failure) {
      "{failure.service} failed {failure.delay_ms} ms later. {reason(failure)}"
    } else {
      "Failures before it: {earlier_failures}. After it: {later_failures}."
    }

    rows.push("""
      <tr><td><a href="{incident_page(id)}/explanation?service={service}">{service}</a></td>
      <td>{time}</td><td>{note}</td><td>{controls.set_aside_button(id, service, at_ms)}</td></tr>
      """)
  }

  table_of(["Service", "First anomaly", "Notes", "Action"], rows)
}

fn set_aside_section(id: Str, listed: [SetAside]) -> Html {
  if listed.is_empty() { return "" }
  var rows = List<Html>()
  for SetAside { service, at_ms, by } in listed {
    time = "{Moment.from_ms(at_ms)}"
    rows.push("""
      <tr><td>{service}</td><td>{time}</td><td>Set aside by {by}.</td>
      <td>{controls.bring_back_button(id, service)}</td></tr>
      """)
  }

  table = table_of(["Service", "First anomaly", "Notes", "Action"], rows)
  "<h2>Set aside</h2>{table}"
}

fn explanation_page(_: SignedIn<Text>, request: Request, id: Str, named: Named) -> Response {
  Inquiry { why, is_set_aside, set_aside_count } = analysis.inquiry(request, id, named)
  if is_set_aside {
    return set_aside_page(id, "{named.service} is set aside", "Its failure isn't being judged.")
  }

  found =
    why else return no_answer_page(id, "{named.service} has no report", no_report(named.service))
  var rows = List<Html>()
  for failure in found.failures {
    link: Html = if failure.outcome is :explained {
      "<a href='{incident_page(id)}/path?from={named.service}&amp;to={failure.service}'>Path</a>"
    } else {
      ""
    }

    rows.push(
      "<tr><td>{failure.service}</td><td>{failure.delay_ms}</td><td>{reason(failure)} {link}</td></tr>"
    )
  }

  heading = match found.standing {
    :origin => "{named.service} is a possible origin"
    :ruled_out => "{named.service} is ruled out"
    :undecided => "{named.service} is undecided"
  }

  live_page(id, Terms { tolerance_ms: found.tolerance_ms, set_aside_count }, heading, """
    <p>Failures before it, which it doesn't explain: {found.candidate.earlier_failures}.</p>
    <h3>Later failures</h3>{table_of(["Service", "Delay (ms)", "Finding"], rows)}
    """)
}

fn path_page(_: SignedIn<Text>, request: Request, id: Str, ends: Ends) -> Response {
  heading = "From {ends.from} to {ends.to}"
  found = match analysis.tracing(request, id, ends) {
    :found(trail) => trail
    :set_aside(why) => return set_aside_page(id, heading, "{why}")
    :no_report(service) => return no_answer_page(id, heading, no_report(service))
    :not_later => return no_answer_page(
      id,
      heading,
      "{ends.to} didn't fail after {ends.from}, and a service only explains later failures.",
    )
  }

  var rows = List<Html>()
  for edge in found.path {
    rows.push(
      "<tr><td>{edge.from}</td><td>{edge.to}</td><td>{edge.least_ms}</td><td>{edge.greatest_ms}</td></tr>"
    )
  }

  live_page(id, Terms { ..stored_terms(id), tolerance_ms: found.tolerance_ms }, heading, """
    <p>The delay was {found.failure.delay_ms} ms. {reason(found.failure)}</p>
    {table_of(["From", "To", "Least (ms)", "Greatest (ms)"], rows)}
    """)
}

// This isn't sent as an error, since an open page would then keep showing what it had.
fn no_answer_page(id: Str, heading: Str, why: Html) -> Response {
  live_page(id, stored_terms(id), heading, "<p>{why}</p>")
}

fn set_aside_page(id: Str, heading: Str, why: Str) -> Response {
  no_answer_page(id, heading, "{why} You can bring it back from the list of all services.")
}

fn no_report(service: Str) -> Html {
  "{service} has no report in this incident. It may have been deleted."
}

fn reason(failure: LaterFailure) -> Text {
  match (failure.outcome, failure.least_ms, failure.greatest_ms) {
    (:explained, some(least), some(greatest)) => {
      is_exact = least <= failure.delay_ms <= greatest
      note = if is_exact { "" } else { " It fits only by the tolerance." }
      "A path takes {least} to {greatest} ms.{note}"
    }
    (:too_soon, some(least), _) => "Too soon: every path takes at least {least} ms."
    (:too_late, _, some(greatest)) => "Too late: no path takes more than {greatest} ms."
    (:no_path, _, _) => "No path leads there."
    (:no_path_fits, _, _) => "Paths lead there, but none allows that delay."
    (:undecided, _, _) => "There were too many paths to search."
    (:explained | :too_soon | :too_late, _, _) => panic("this outcome comes with its bounds")
  }
}

// What a page's content was judged with. It comes from the answer wherever the answer depends on
// it, since what's stored may have changed while that was worked out.
data Terms { tolerance_ms: Tolerance, set_aside_count: Int }

fn stored_terms(id: Str) -> Terms {
  state = database.state()
  tolerance_ms = error.found(state.incidents.get(id)).tolerance_ms
  Terms { tolerance_ms, set_aside_count: state.set_aside_in(id).size }
}

fn Terms.warnings(self) -> List<Html> {
  var warnings = List<Html>()
  if @tolerance_ms > 0 {
    warnings.push(
      "<p class='warning'>This incident has a tolerance of {@tolerance_ms} ms. A delay may miss a path's bounds by that much, and still fit.</p>"
    )
  }

  if @set_aside_count > 0 {
    counted = @set_aside_count.with_noun("failure is", "failures are")
    warnings.push("<p class='warning'>{counted} set aside, and needn't be explained.</p>")
  }

  warnings
}

// live.js reloads the content whenever the linked stream has an event. It leaves the form alone,
// along with whatever has been typed there.
fn live_page(id: Str, terms: Terms, heading: Str, content: Html, form: Html = "") -> Response {
  incident = error.found(database.state().incidents.get(id))
  refused: Html = if incident.reports_refused {
    "<p class='warning'>Some failures were turned away, because there was no room to store them. The true origin may be among them.</p>"
  } else {
    ""
  }

  layout.member_page(
    incident.title,
    """
      <link rel="alternate" type="text/event-stream" href="/incidents/{id}/events">
      <p><a href="{incident_page(id)}">All services</a></p>
      {refused}{terms.warnings()}<h2>{heading}</h2>{content}
      """,
    header: form,
    footer: "<p id='notice' class='warning' role='status' hidden></p><script src='/live.js'></script>",
  )
}
