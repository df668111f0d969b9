// The web pages that show an incident's origins and the reasons for them.
import error
import markup
import server/http { Anyone, Request, Response, SignedIn }
import server/verbs { Verbs }
import ./addresses { incident_page }
import ./analysis { Lookup, NoAnswer, Terms }
import ./answers { Candidate, LaterFailure }
import ./controls
import ./facts { SetAside }
import ./layout { table_of }
import ./queries { Ends, Named }
import ./state { database }

const script: Literal = embed "live.js"

pub fn add_routes(edit router: http.Router<Text>) {
  router.read("GET /live.js", (_: Anyone) => http.asset("text/javascript", script))
  router.with(analysis.searching, slow => slow.with_errors(missing_page, group => {
    group.read("GET /pages/incidents/:id", origins_page)
    group.read("GET /pages/incidents/:id/explanation", explanation_page)
    group.read("GET /pages/incidents/:id/path", path_page)
  }))
}

// These pages only fail with 404 if there's no such incident.
fn missing_page(_: Request, failure: error.Error) -> Response {
  if failure.status != 404 { fail failure }
  layout.member_page("No such incident", layout.missing_incident, status: 404)
}

fn origins_page(_: SignedIn<Text>, request: Request, id: Str) -> Response {
  list = analysis.find_origins(request, id)
  first = candidates(id, list.origins.filter(it => it.may_be_first))
  later = candidates(id, list.origins.filter(it => not it.may_be_first))
  how_early = if list.tolerance_ms == 0 { "Failed first" } else { "May have failed first" }
  undecided: Html = if list.undecided.is_empty() {
    ""
  } else {
    """
      <p class="warning">This list is incomplete. These services had too many paths to search, and any of them may be an origin.</p>
      {candidates(id, list.undecided)}
      """
  }

  live_page(
    id,
    analysis.terms_of_list(list),
    "Possible origins",
    """
      {undecided}
      <h3>{how_early}, and explain every later failure</h3>{first}
      <h3>Explain every later failure, but others failed before them</h3>{later}
      <h2>Ruled out</h2>{candidates(id, list.ruled_out)}
      {set_aside_section(id, list.set_aside)}
      """,
    form: controls.tolerance_form(id),
  )
}

fn candidates(id: Str, listed: [Candidate]) -> Html {
  var rows = List<Html>()
  for it in listed {
    Candidate { service, at_ms, earlier_failures, later_failures, ruled_out_by, .. } = it
    time = "{Moment.from_ms(at_ms)}"
    note = if ruled_out_by is some(failure) {
      "{failure.service} failed {failure.delay_ms} ms later. {reason(failure)}"
    } else {
      "Failures before it: {earlier_failures}. After it: {later_failures}."
    }

    rows.push("""
      <tr><td><a href="{incident_page(id)}/explanation?service={service}">{service}</a></td>
      <td>{time}</td><td>{note}</td><td>{controls.set_aside_button(id, service, at_ms)}</td></tr>
      """)
  }

  table_of(["Service", "First anomaly", "Notes", "Action"], rows)
}

fn set_aside_section(id: Str, listed: [SetAside]) -> Html {
  if listed.is_empty() { return "" }
  var rows = List<Html>()
  for SetAside { service, at_ms, by } in listed {
    time = "{Moment.from_ms(at_ms)}"
    rows.push("""
      <tr><td>{service}</td><td>{time}</td><td>Set aside by {by}.</td>
      <td>{controls.bring_back_button(id, service)}</td></tr>
      """)
  }

  table = table_of(["Service", "First anomaly", "Notes", "Action"], rows)
  "<h2>Set aside</h2>{table}"
}

fn explanation_page(_: SignedIn<Text>, request: Request, id: Str, named: Named) -> Response {
  Lookup { attempt, terms } = analysis.find_explanation(request, id, named)
  found = match attempt {
    :answered(explanation) => explanation
    :unanswered(why) => {
      standing = if why is :no_report(_) { "has no report" } else { "is set aside" }
      return no_answer_page(id, terms, "{named.service} {standing}", why)
    }
  }

  var rows = List<Html>()
  for failure in found.failures {
    link: Html = if failure.outcome is :explained {
      "<a href='{incident_page(id)}/path?from={named.service}&amp;to={failure.service}'>Path</a>"
    } else {
      ""
    }

    rows.push(
      "<tr><td>{failure.service}</td><td>{failure.delay_ms}</td><td>{reason(failure)} {link}</td></tr>"
    )
  }

  heading = match found.standing {
    :origin => "{named.service} is a possible origin"
    :ruled_out => "{named.service} is ruled out"
    :undecided => "{named.service} is undecided"
  }

  live_page(id, terms, heading, """
    <p>Failures before it, which it doesn't explain: {found.candidate.earlier_failures}.</p>
    <h3>Later failures</h3>{table_of(["Service", "Delay (ms)", "Finding"], rows)}
    """)
}

fn path_page(_: SignedIn<Text>, request: Request, id: Str, ends: Ends) -> Response {
  heading = "From {ends.from} to {ends.to}"
  Lookup { attempt, terms } = analysis.find_path(request, id, ends)
  found = match attempt {
    :answered(trail) => trail
    :unanswered(why) => return no_answer_page(id, terms, heading, why)
  }

  var rows = List<Html>()
  for edge in found.path {
    rows.push(
      "<tr><td>{edge.from}</td><td>{edge.to}</td><td>{edge.least_ms}</td><td>{edge.greatest_ms}</td></tr>"
    )
  }

  live_page(id, terms, heading, """
    <p>The delay was {found.failure.delay_ms} ms. {reason(found.failure)}</p>
    {table_of(["From", "To", "Least (ms)", "Greatest (ms)"], rows)}
    """)
}

// This isn't sent as an error, since an open page would then keep showing what it had.
fn no_answer_page(id: Str, terms: Terms, heading: Str, why: NoAnswer) -> Response {
  remedy = "You can bring it back from the list of all services."
  words: Html = match why {
    :candidate_set_aside => "Its failure isn&#39;t being judged. {remedy}"
    :start_set_aside => "The failure that this path starts from is set aside. {remedy}"
    :end_set_aside => "The failure that this path leads to is set aside. {remedy}"
    :no_report(service) => "{service} has no report in this incident. It may have been deleted."
    :not_later(from, to) =>
      "{to} didn't fail after {from}, and a service only explains later failures."
  }

  live_page(id, terms, heading, "<p>{words}</p>")
}

fn reason(failure: LaterFailure) -> Text {
  match (failure.outcome, failure.least_ms, failure.greatest_ms) {
    (:explained, some(least), some(greatest)) => {
      is_exact = least <= failure.delay_ms <= greatest
      note = if is_exact { "" } else { " It fits only by the tolerance." }
      "A path takes {least} to {greatest} ms.{note}"
    }
    (:too_soon, some(least), _) => "Too soon: every path takes at least {least} ms."
    (:too_late, _, some(greatest)) => "Too late: no path takes more than {greatest} ms."
    (:no_path, _, _) => "No path leads there."
    (:no_path_fits, _, _) => "Paths lead there, but none allows that delay."
    (:undecided, _, _) => "There were too many paths to search."
    (:explained | :too_soon | :too_late, _, _) => panic("this outcome comes with its bounds")
  }
}

fn warnings(terms: Terms) -> List<Html> {
  var shown = List<Html>()
  if terms.reports_refused {
    shown.push(
      "<p class='warning'>Some failures were turned away, because there was no room to store them. The true origin may be among them.</p>"
    )
  }

  if terms.tolerance_ms > 0 {
    shown.push(
      "<p class='warning'>This incident has a tolerance of {terms.tolerance_ms} ms. A delay may miss a path's bounds by that much, and still fit.</p>"
    )
  }

  if terms.set_aside_count > 0 {
    counted = terms.set_aside_count.with_noun("failure is", "failures are")
    shown.push("<p class='warning'>{counted} set aside, and needn't be explained.</p>")
  }

  shown
}

// live.js reloads the content whenever the linked stream has an event. It leaves the form alone,
// along with whatever has been typed there.
fn live_page(id: Str, terms: Terms, heading: Str, content: Html, form: Html = "") -> Response {
  title = error.found(database.state().incidents.get(id)).title
  layout.member_page(
    title,
    """
      <link rel="alternate" type="text/event-stream" href="/incidents/{id}/events">
      <p><a href="{incident_page(id)}">All services</a></p>
      {warnings(terms)}<h2>{heading}</h2>{content}
      """,
    header: form,
    footer: "<p id='notice' class='warning' role='status' hidden></p><script src='/live.js'></script>",
  )
}
