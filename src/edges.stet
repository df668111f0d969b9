// The routes for the call graph.
import error
import json { Json }
import server/http { Request, Response }
import server/verbs { Verbs }
import ./access { Engineer }
import ./facts { Edge }
import ./state { database }

const max_batch = 5_000

pub fn add_routes(edit router: http.Router<Text>) {
  router.with(http.Options { max_body: 4 << 20 }, group => group.write("POST /edges", save))
}

type Batch = List<Edge> where it.size <= max_batch
data NewEdges is Json { edges: Batch }

fn save(engineer: Engineer, request: Request, new: NewEdges) -> Response {
  var seen = Set<(Text, Text)>()
  for edge in new.edges {
    error.check(edge.from != edge.to, "An edge has to join two services.", code: "self_edge")
    error.check(seen.add((edge.from, edge.to)), "An edge is listed twice.", code: "repeated_edge")
  }

  database.write(request, engineer.caller, (state, _) => {
    for edge in new.edges { state.put_edge(edge) }
    http.empty(204)
  })
}
