// The routes that say where an incident may have begun.
import error
import json { Json }
import logging
import server/cached
import server/http { Request, SignedIn }
import server/updates
import server/verbs { Verbs }
import ./answers { Explanation, OriginList, Trail }
import ./facts { Service }
import ./origins { Effort }
import ./state { database, Revision }

// These routes may search the whole graph.
pub const searching = http.Options { cpu: 60s, time_limit: 120s }

pub fn add_routes(edit router: http.Router<Text>) {
  router.stream("GET /incidents/:id/events", watch)
  router.with(searching, group => {
    group.read("GET /incidents/:id/origins", origin_list)
    group.read("GET /incidents/:id/explanation", explanation)
    group.read("GET /incidents/:id/path", trail)
  })
}

// No entry is ever out of date, since new data makes a new question. Entries only expire to free
// their memory.
data Question is Json { incident: Text, revision: Revision }
const keep_for = 24h

pub fn origin_list(_: SignedIn<Text>, request: Request, id: Str) -> OriginList {
  // The question and its answer have to come from the same state.
  state = database.state()
  question = Question { incident: id, revision: error.found(state.revision_of(id)) }
  cached.any_answer("origin_lists", keep_for, question, () => {
    (edges, anomalies) = (state.all_edges(), state.anomalies_of(id))
    list = request.compute(() => answers.origin_list(edges, anomalies, Effort {}))
    logging.info("worked out origins", [
      ("incident", "{id}"),
      ("undecided", "{list.undecided.size}"),
    ])
    list
  })
}

pub data Named is http.Query { service: Service }

pub fn explanation(_: SignedIn<Text>, request: Request, id: Str, named: Named) -> Explanation {
  state = database.state()
  question = Question { incident: id, revision: error.found(state.revision_of(id)) }
  origin = error.found(state.anomaly_of(id, named.service))
  cached.any_answer("explanations", keep_for, (question, origin.service), () => {
    (edges, anomalies) = (state.all_edges(), state.anomalies_of(id))
    request.compute(() => answers.explanation(edges, anomalies, origin, Effort {}))
  })
}

pub data Ends is http.Query { from: Service, to: Service }

// This is a single search, so it isn't worth caching.
pub fn trail(_: SignedIn<Text>, request: Request, id: Str, ends: Ends) -> Trail {
  state = database.state()
  origin = error.found(state.anomaly_of(id, ends.from))
  failure = error.found(state.anomaly_of(id, ends.to))
  if failure.at_ms <= origin.at_ms {
    fail error.conflict("A service only explains later failures.", code: "not_later")
  }

  edges = state.all_edges()
  request.compute(() => answers.trail(edges, origin, failure, Effort {}))
}

// Sends a `changed` event at once, and again whenever any of the answers above may have changed.
fn watch(caller: SignedIn<Text>, edit out: http.Stream, id: Str, request: Request) {
  updates.notify_on_change(request, caller.id, edit out, () => {
    some(error.found(database.state().revision_of(id)))
  })
}
