// The routes for the call graph.
import error
import json { Json }
import server/http { Request, Response, SignedIn }
import server/verbs { Verbs }
import ./access { Engineer }
import ./facts { Edge }
import ./queries { Ends }
import ./state { database }

const max_batch = 5_000

pub fn add_routes(edit router: http.Router<Text>) {
  router.read("GET /edges", list)
  router.write("DELETE /edges", remove)
  router.with(http.Options { max_body: 4 << 20 }, group => group.write("POST /edges", save))
}

type PageSize = Int where 1 <= it <= max_batch
data Wanted is http.Query { cursor: Text = "", limit: PageSize = 500 }
data EdgePage { edges: List<Edge>, next: Text? }
EdgePage is Json { writes_null = true }

fn list(_: SignedIn<Text>, request: Request, wanted: Wanted) -> EdgePage {
  database.read(request, state => {
    page = state.edges.all()
      .page(wanted.cursor, wanted.limit, ((from, to), delays) => delays.between(from, to))
    EdgePage { edges: page.items, next: page.next }
  })
}

type Batch = List<Edge> where it.size <= max_batch
data NewEdges is Json { edges: Batch }

fn save(engineer: Engineer, request: Request, new: NewEdges) -> Response {
  var seen = Set<(Text, Text)>()
  for edge in new.edges {
    error.check(edge.from != edge.to, "An edge has to join two services.", code: "self_edge")
    error.check(seen.add((edge.from, edge.to)), "An edge is listed twice.", code: "repeated_edge")
  }

  database.write(request, engineer.caller, (state, _) => {
    for edge in new.edges { state.put_edge(edge) }
    http.empty(204)
  })
}

fn remove(engineer: Engineer, request: Request, ends: Ends) -> Response {
  database.write(request, engineer.caller, (state, _) => {
    if not state.remove_edge(ends.from, ends.to) { fail error.not_found() }
    http.empty(204)
  })
}
