// The routes that say where an incident may have begun.
import error
import json { Json }
import logging
import server/cached
import server/http { Request, SignedIn }
import server/saved_state { Database }
import server/updates
import server/verbs { Verbs }
import ./answers { Explanation, OriginList, Trail }
import ./facts { Anomaly, Edge, Service }
import ./origins { Effort }
import ./state { database, Revision, State }

// These routes may search the whole graph.
pub const searching = http.Options { cpu: 60s, time_limit: 120s }

pub fn add_routes(edit router: http.Router<Text>) {
  router.stream("GET /incidents/:id/events", watch)
  router.with(searching, group => {
    group.read("GET /incidents/:id/origins", origin_list)
    group.read("GET /incidents/:id/explanation", explanation)
    group.read("GET /incidents/:id/path", trail)
  })
}

// No entry is ever out of date, since new data makes a new question. Entries only expire to free
// their memory.
data Question is Json { incident: Text, revision: Revision }
const keep_for = 24h

spec fn is_current(question: Question, id: Str) -> Bool {
  any Database<State>.state returned state {
    question.incident == id and state.revision_of(id) == question.revision
  }
}

spec fn are_stored(edges: [Edge], anomalies: [Anomaly], id: Str) -> Bool {
  any Database<State>.state returned state {
    state.has_edges(edges) and state.has_anomalies(id, anomalies)
  }
}

spec fn is_reported(anomaly: Anomaly, id: Str, service: Str) -> Bool {
  anomaly.service == service
    and any Database<State>.state returned state { state.has_anomaly(id, anomaly) }
}

// A request reads the state once. Its answer is worked out from all of that state's edges and
// reports, and is kept under that state's revision.
pub fn origin_list(_: SignedIn<Text>, request: Request, id: Str) -> OriginList {
  claim Database.state.calls.size <= 1
  claim before cached.any_answer<Question, OriginList>(_, _, question, _) {
    is_current(question, id)
  }

  claim before answers.origin_list(edges, anomalies, effort) {
    are_stored(edges, anomalies, id) and effort == Effort {}
  }

  claim if succeeds {
    any cached.any_answer<Question, OriginList> returned list { list == result }
  }

  state = database.state()
  question = Question { incident: id, revision: error.found(state.revision_of(id)) }
  cached.any_answer("origin_lists", keep_for, question, () => {
    claim if succeeds {
      any answers.origin_list returned worked_out { worked_out == result }
    }

    (edges, anomalies) = (state.all_edges(), state.anomalies_of(id))
    list = request.compute(() => answers.origin_list(edges, anomalies, Effort {}))
    logging.info("worked out origins", [
      ("incident", "{id}"),
      ("undecided", "{list.undecided.size}"),
    ])
    list
  })
}

pub data Named is http.Query { service: Service }

pub fn explanation(_: SignedIn<Text>, request: Request, id: Str, named: Named) -> Explanation {
  claim Database.state.calls.size <= 1
  claim before cached.any_answer<(Question, Service), Explanation>(_, _, key, _) {
    is_current(key.0, id) and key.1 == named.service
  }

  claim before answers.explanation(edges, anomalies, origin, effort) {
    are_stored(edges, anomalies, id)
      and is_reported(origin, id, named.service)
      and effort == Effort {}
  }

  claim if succeeds {
    any cached.any_answer<(Question, Service), Explanation> returned why { why == result }
  }

  state = database.state()
  question = Question { incident: id, revision: error.found(state.revision_of(id)) }
  origin = error.found(state.anomaly_of(id, named.service))
  cached.any_answer("explanations", keep_for, (question, origin.service), () => {
    claim if succeeds {
      any answers.explanation returned worked_out { worked_out == result }
    }

    (edges, anomalies) = (state.all_edges(), state.anomalies_of(id))
    request.compute(() => answers.explanation(edges, anomalies, origin, Effort {}))
  })
}

pub data Ends is http.Query { from: Service, to: Service }

// This is a single search, so it isn't worth caching.
pub fn trail(_: SignedIn<Text>, request: Request, id: Str, ends: Ends) -> Trail {
  claim Database.state.calls.size <= 1
  claim before answers.trail(edges, origin, failure, effort) {
    (any Database<State>.state returned state { state.has_edges(edges) })
      and is_reported(origin, id, ends.from)
      and is_reported(failure, id, ends.to)
      and effort == Effort {}
  }

  claim if succeeds {
    any answers.trail returned worked_out { worked_out == result }
  }

  state = database.state()
  origin = error.found(state.anomaly_of(id, ends.from))
  failure = error.found(state.anomaly_of(id, ends.to))
  if failure.at_ms <= origin.at_ms {
    fail error.conflict("A service only explains later failures.", code: "not_later")
  }

  edges = state.all_edges()
  request.compute(() => answers.trail(edges, origin, failure, Effort {}))
}

// Sends a `changed` event at once, and again whenever any of the answers above may have changed.
fn watch(caller: SignedIn<Text>, edit out: http.Stream, id: Str, request: Request) {
  updates.notify_on_change(request, caller.id, edit out, () => {
    some(error.found(database.state().revision_of(id)))
  })
}
