// Where an incident's page is. Its other pages and its forms are below that. A route's pattern has
// to be written out whole, so those repeat it.

pub fn incident_page(id: Str) -> Href { "/pages/incidents/{id}" }

// Returns the id from the path of such a page or form.
pub fn incident_in(path: Str) -> Str? { (try path.strip_prefix("/pages/incidents/")).cut('/').0 }

expect incident_in("{incident_page("a1").text()}/tolerance") == "a1"
expect incident_in("/incidents/a1") is none
