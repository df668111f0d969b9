// The routes that say where an incident may have begun.
import error
import json { Json }
import logging
import server/cached
import server/http { Request, SignedIn }
import server/saved_state { Database }
import server/updates
import server/verbs { Verbs }
import ./answers { Explanation, OriginList, Trail }
import ./facts { Anomaly, Edge, Service, Tolerance }
import ./origins { Effort }
import ./sharing { Revised }
import ./state { database, Incident, Revision, State }

// These routes may search the whole graph.
pub const searching = http.Options { cpu: 60s, time_limit: 120s }

pub fn add_routes(edit router: http.Router<Text>) {
  router.stream("GET /incidents/:id/events", watch)
  router.with(searching, group => {
    group.read("GET /incidents/:id/origins", origin_list)
    group.read("GET /incidents/:id/explanation", explanation)
    group.read("GET /incidents/:id/path", trail)
  })
}

// No entry is ever out of date, since new data makes a new question. Entries only expire to free
// their memory.
data Question is Json { incident: Text, revision: Revision }
const keep_for = 24h

spec fn is_current(question: Question, id: Str) -> Bool {
  any Database<State>.state returned state {
    question.incident == id and state.revision_of(id) == question.revision
  }
}

spec fn are_stored(edges: [Edge], anomalies: [Anomaly], id: Str) -> Bool {
  any Database<State>.state returned state {
    state.has_edges(edges) and state.has_anomalies(id, anomalies)
  }
}

spec fn is_stored_mark(reports_refused: Bool, id: Str) -> Bool {
  any Database<State>.state returned state {
    state.incidents.row(id)?.reports_refused == reports_refused
  }
}

spec fn is_stored_tolerance(tolerance_ms: Tolerance, id: Str) -> Bool {
  any Database<State>.state returned state { state.incidents.row(id)?.tolerance_ms == tolerance_ms }
}

spec fn is_reported(anomaly: Anomaly, id: Str, service: Str) -> Bool {
  anomaly.service == service
    and any Database<State>.state returned state { state.has_anomaly(id, anomaly) }
}

// Whether an answer's revision has every change that was stored when its request began.
spec fn is_fresh(revision: Revision, id: Str) -> Bool {
  any Database<State>.state returned state {
    state.revision_of(id) is some(stored)
      and revision.anomalies >= stored.anomalies
      and revision.graph >= stored.graph
  }
}

pub fn origin_list(_: SignedIn<Text>, request: Request, id: Str) -> OriginList {
  claim before sharing.answer_since<Text, OriginList>(_, subject, _, _) { subject == id }
  claim if succeeds {
    any sharing.answer_since<Text, OriginList> returned revised {
      revised.answer == result and is_fresh(revised.revision, id)
    }
  }

  wanted = error.found(database.state().revision_of(id))
  found = sharing.answer_since("next_list", "{id}", wanted, () => {
    claim if succeeds {
      any latest_list(_, incident) returned latest { incident == id and latest == result }
    }

    latest_list(request, id)
  })

  found.answer
}

// This reads the state once. Its answer is worked out from all of that state's edges and reports,
// and is kept under that state's revision.
fn latest_list(request: Request, id: Str) -> Revised<OriginList> {
  claim Database.state.calls.size <= 1
  claim before cached.any_answer<Question, OriginList>(_, _, question, _) {
    is_current(question, id)
  }

  claim before answers.origin_list(edges, anomalies, reports_refused, tolerance_ms, effort) {
    are_stored(edges, anomalies, id)
      and is_stored_mark(reports_refused, id)
      and is_stored_tolerance(tolerance_ms, id)
      and effort == Effort {}
  }

  claim if succeeds {
    any cached.any_answer<Question, OriginList>(_, _, question, _) returned list {
      result == Revised { revision: question.revision, answer: list }
    }
  }

  state = database.state()
  question = Question { incident: id, revision: error.found(state.revision_of(id)) }
  answer = cached.any_answer("origin_lists", keep_for, question, () => {
    claim if succeeds {
      any answers.origin_list returned worked_out { worked_out == result }
    }

    (edges, anomalies) = (state.all_edges(), state.anomalies_of(id))
    Incident { reports_refused, tolerance_ms, .. } = error.found(state.incidents.get(id))
    list = request.compute(
      () => answers.origin_list(edges, anomalies, reports_refused, tolerance_ms, Effort {})
    )
    logging.info("worked out origins", [
      ("incident", "{id}"),
      ("undecided", "{list.undecided.size}"),
    ])
    list
  })

  Revised { revision: question.revision, answer }
}

pub data Named is http.Query { service: Service }

pub fn explanation(_: SignedIn<Text>, request: Request, id: Str, named: Named) -> Explanation {
  claim before sharing.answer_since<(Text, Service), Explanation?>(_, subject, _, _) {
    subject.0 == id and subject.1 == named.service
  }

  claim if succeeds {
    any sharing.answer_since<(Text, Service), Explanation?> returned revised {
      revised.answer == result and is_fresh(revised.revision, id)
    }
  }

  wanted = error.found(database.state().revision_of(id))
  subject: (Text, Service) = (id, named.service)
  found = sharing.answer_since("next_explanation", subject, wanted, () => {
    claim if succeeds {
      any latest_explanation(_, incident, service) returned latest {
        incident == id and service == named.service and latest == result
      }
    }

    latest_explanation(request, id, named.service)
  })

  error.found(found.answer)
}

// The answer is none if the service hasn't failed. A 404 would be shared with no revision, even
// with a caller who had just seen its report.
fn latest_explanation(request: Request, id: Str, service: Service) -> Revised<Explanation?> {
  claim Database.state.calls.size <= 1
  claim before cached.any_answer<(Question, Service), Explanation>(_, _, key, _) {
    is_current(key.0, id) and key.1 == service
  }

  claim before answers.explanation(edges, anomalies, origin, tolerance_ms, effort) {
    are_stored(edges, anomalies, id)
      and is_reported(origin, id, service)
      and is_stored_tolerance(tolerance_ms, id)
      and effort == Effort {}
  }

  claim if succeeds and result.answer is some(answer) {
    any cached.any_answer<(Question, Service), Explanation>(_, _, key, _) returned why {
      why == answer and key.0.revision == result.revision
    }
  }

  state = database.state()
  question = Question { incident: id, revision: error.found(state.revision_of(id)) }
  origin = state.anomaly_of(id, service)
    else return Revised { revision: question.revision, answer: none }

  answer = cached.any_answer("explanations", keep_for, (question, origin.service), () => {
    claim if succeeds {
      any answers.explanation returned worked_out { worked_out == result }
    }

    (edges, anomalies) = (state.all_edges(), state.anomalies_of(id))
    tolerance_ms = error.found(state.incidents.get(id)).tolerance_ms
    request.compute(() => answers.explanation(edges, anomalies, origin, tolerance_ms, Effort {}))
  })

  Revised { revision: question.revision, answer }
}

pub data Ends is http.Query { from: Service, to: Service }

// This is a single search, so it isn't worth caching.
pub fn trail(_: SignedIn<Text>, request: Request, id: Str, ends: Ends) -> Trail {
  claim Database.state.calls.size <= 1
  claim before answers.trail(edges, origin, failure, tolerance_ms, effort) {
    (any Database<State>.state returned state { state.has_edges(edges) })
      and is_reported(origin, id, ends.from)
      and is_reported(failure, id, ends.to)
      and is_stored_tolerance(tolerance_ms, id)
      and effort == Effort {}
  }

  claim if succeeds {
    any answers.trail returned worked_out { worked_out == result }
  }

  state = database.state()
  origin = error.found(state.anomaly_of(id, ends.from))
  failure = error.found(state.anomaly_of(id, ends.to))
  if failure.at_ms <= origin.at_ms {
    fail error.conflict("A service only explains later failures.", code: "not_later")
  }

  edges = state.all_edges()
  tolerance_ms = error.found(state.incidents.get(id)).tolerance_ms
  request.compute(() => answers.trail(edges, origin, failure, tolerance_ms, Effort {}))
}

// Work that's shared goes through the cache's JSON too.
pub proof fn shared_answers_read_back(list: Revised<OriginList>, why: Revised<Explanation?>) {
  claim json.try_decode<Revised<OriginList>>(json.encode(list)) == list
  claim json.try_decode<Revised<Explanation?>>(json.encode(why)) == why
}

// Sends a `changed` event at once, and again whenever any of the answers above may have changed.
fn watch(caller: SignedIn<Text>, edit out: http.Stream, id: Str, request: Request) {
  options = updates.Options { heartbeat: 15s }  // live.js gives up on a stream that misses three.
  updates.notify_on_change(request, caller.id, edit out, options, () => {
    revision = error.found(database.state().revision_of(id))

    // The server would take up to 30 seconds to notice that the caller has been removed.
    if database.members().get(caller.id) is none { none } else { some(revision) }
  })
}
