// What all of the web pages share.
import markup
import server/http { Response }
import server/page

const style: Html = embed "style.html"

pub fn document(status: u16, title: Str, body: Html) -> Response {
  page.html(status, """
    <!doctype html><html lang="en"><meta charset="utf-8">
    <meta name="viewport" content="width=device-width"><title>{title}</title>{style}
    <body>{body}</body></html>
    """)
}

// A page for someone who has logged in.
pub fn member_page(
  title: Str,
  content: Html,
  header: Html = "",
  footer: Html = "",
  status: u16 = 200,
) -> Response {
  document(status, title, """
    <nav><a href="/">Incidents</a>
    <form method="post" action="/pages/logout"><button>Log out</button></form></nav>
    {header}<main><h1>{title}</h1>{content}</main>{footer}
    """)
}

// live.js tells this from anyone else's 404 by its id.
pub const missing_incident: Html = """
  <p id="missing">This incident doesn't exist. It may have been deleted or merged into another.</p>
  <p><a href="/">Back to the list of incidents</a></p>
  """

pub fn table_of(headings: [Str], rows: [Html]) -> Html {
  if rows.is_empty() { return "<p>None.</p>" }
  var cells = List<Html>()
  for heading in headings { cells.push("<th>{heading}</th>") }
  "<table><tr>{cells}</tr>{rows}</table>"
}
