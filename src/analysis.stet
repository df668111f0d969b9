// The routes that say where an incident may have begun.
import error
import json { Json }
import logging
import server/cached
import server/http { Request, SignedIn }
import server/verbs { Verbs }
import ./answers { OriginList }
import ./origins { Effort }
import ./state { database, Revision }

// These routes may search the whole graph.
pub const searching = http.Options { cpu: 60s, time_limit: 120s }

pub fn add_routes(edit router: http.Router<Text>) {
  router.with(searching, group => group.read("GET /incidents/:id/origins", origin_list))
}

// No entry is ever out of date, since new data makes a new question. Entries only expire to free
// their memory.
data Question is Json { incident: Text, revision: Revision }
const keep_for = 24h

pub fn origin_list(_: SignedIn<Text>, request: Request, id: Str) -> OriginList {
  // The question and its answer have to come from the same state.
  state = database.state()
  question = Question { incident: id, revision: error.found(state.revision_of(id)) }
  cached.any_answer("origin_lists", keep_for, question, () => {
    (edges, anomalies) = (state.all_edges(), state.anomalies_of(id))
    list = request.compute(() => answers.origin_list(edges, anomalies, Effort {}))
    logging.info("worked out origins", [
      ("incident", "{id}"),
      ("undecided", "{list.undecided.size}"),
    ])
    list
  })
}
